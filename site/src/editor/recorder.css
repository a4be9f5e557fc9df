progress { width: 100%; min-width: min(22rem, 70vw); }
p { font-variant-numeric: tabular-nums; }
