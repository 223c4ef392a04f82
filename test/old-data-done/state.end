
1857044812 2844 8 2 2166
