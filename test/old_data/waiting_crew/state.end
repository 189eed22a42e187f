
2034986701 12459 24 2 9012
