
676415135 28680 112 2 9101
