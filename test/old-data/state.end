
3027615132 2470 7 2 2065
