
368566682 13712 24 2 4806
