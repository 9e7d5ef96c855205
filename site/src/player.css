.play { min-width: 6rem }
.player { flex-wrap: nowrap }
.player input { flex: 0 1 8rem; min-width: 0 }
.player small { min-width: 5.5rem; font-variant-numeric: tabular-nums }
