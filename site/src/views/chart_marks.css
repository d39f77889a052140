svg { width: 100%; height: 100%; overflow: visible }
polyline { fill: none; stroke: var(--tone); stroke-width: 1.5; stroke-linejoin: round; vector-effect: non-scaling-stroke }
polyline.chosen { stroke-width: 3.5 }
.before-trade { stroke-width: 2; stroke-dasharray: 2 4 }
polygon { fill: color-mix(in srgb, var(--foreground) 11%, transparent) }

.tick { width: 100%; border-top: 1px solid var(--border); font-size: 0.75rem; color: var(--muted-foreground) }
.tick span { position: absolute; right: calc(100% + 0.5rem); translate: 0 -55%; white-space: nowrap }
.tick.zero { border-color: var(--foreground); color: var(--foreground); font-weight: 700 }

.debt-zone { container-type: inline-size; height: 100%; border-right: 1px solid var(--debt); background: var(--hatching); text-align: center }
.debt-zone span { font-size: 0.75rem; font-weight: 700; color: var(--debt) }
@container (width < 3rem) { .debt-zone span { display: none } }

.cursor { height: 100%; border-left: 1px dashed var(--foreground) }
.dot, .even, .reading { position: absolute; width: 0.8rem; height: 0.8rem; border-radius: 50%; translate: -50% -50% }
.even { border: 3px solid var(--tone); background: var(--card) }
.dot { background: var(--tone) }

.reading b {
  position: absolute;
  inset: auto 0.8rem 0.9rem auto;
  padding: 0.05rem 0.4rem;
  border-radius: 0.3rem;
  font-size: 0.8rem;
  white-space: nowrap;
  color: var(--card);
  background: var(--tone);
}

.reading small { display: block; font-size: 0.7rem; color: inherit }
.below b { inset-block: 0.9rem auto }
.flipped b { inset-inline: 0.8rem auto }
