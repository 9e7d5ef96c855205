
3228302965 16534 27 2 4912
