.strip, .scale { display: grid; grid-auto-columns: 1fr; grid-auto-flow: column; width: 100%; min-width: 13rem }
.strip { height: 1.25rem; overflow: hidden; border-radius: .25rem; print-color-adjust: exact }
.strip span { background: var(--status) }
.strip .chosen { box-shadow: inset 0 0 0 2px var(--foreground) }
.scale { color: var(--muted-foreground); font-size: .75rem; font-weight: normal; text-align: center }

.years { display: grid; grid-template-columns: auto 1fr; align-items: center; gap: .35rem .8rem; font-variant-numeric: tabular-nums }
.years .strip { gap: 1px }
