.wheel { position: relative; width: 100%; max-width: 34rem; margin-inline: auto; container-type: inline-size }
svg { display: block; width: 100%; height: auto; border-radius: 50% }

.week { cursor: pointer }
.week path { fill: var(--status); stroke: var(--background); stroke-width: 1.5 }
.week:hover path { filter: brightness(.88) }

.marks { pointer-events: none }
.chosen { fill: none; stroke: var(--foreground); stroke-width: 2; stroke-linejoin: round }
.today { fill: var(--foreground) }
.tick { stroke: var(--border) }

text {
  fill: var(--muted-foreground);
  font-size: 13px;
  text-anchor: middle;
  dominant-baseline: central;
}

.hub {
  position: absolute;
  inset: 31%;
  display: grid;
  place-content: center;
  justify-items: center;
  gap: .2em;
  font-size: clamp(.68rem, 2.9cqw, .95rem);
  line-height: 1.3;
  text-align: center;
}

.legend { display: flex; flex-wrap: wrap; justify-content: center; gap: .25rem 1.25rem; margin: 0; padding: 0; list-style: none }
.rings { max-width: 26rem; margin-inline: auto; color: var(--muted-foreground); font-size: .85em; text-align: center }

@media print { svg { print-color-adjust: exact } }
