
2268179134 20290 15 2 4156
