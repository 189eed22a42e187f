
3536485372 21209 52 2 8274
