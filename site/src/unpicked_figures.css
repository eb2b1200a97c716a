.facts dd { font-size: 1.15rem }
