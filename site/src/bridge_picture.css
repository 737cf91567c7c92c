.bridge-picture { position: relative; container-type: inline-size }
svg { display: block; width: 100%; height: auto }
span { position: absolute; top: 48%; color: var(--occupied); font-size: 7cqw; line-height: 1 }
span :global(svg) { width: 1.15em; height: 1.15em }

.river { fill: var(--empty) }
.stone { fill: var(--primary) }
.railing { stroke: var(--primary); stroke-width: 3 }
.posts { stroke-width: 16; stroke-dasharray: 3 14.45 }
