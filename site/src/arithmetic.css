.sum { width: 100%; font-variant-numeric: tabular-nums }
.sum td { border-block-end-style: dashed; vertical-align: baseline }
.sum td:first-child { width: 6rem; color: var(--muted-foreground) }
.total td { border-block: 3px double var(--foreground); border-block-end: 0; font-weight: 650 }
.total .number { font-size: 1.35rem }
