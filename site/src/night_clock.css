p { line-height: 1; font-variant-numeric: tabular-nums lining-nums }
