
3880271088 12214 25 2 8274
