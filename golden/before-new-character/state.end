
2078955230 19115 25 2 4158
