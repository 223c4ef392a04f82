
284452813 2897 8 2 2554
