
2451125437 2761 7 2 2553
