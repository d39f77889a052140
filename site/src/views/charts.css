.panel {
  --hatching: repeating-linear-gradient(-45deg, color-mix(in srgb, var(--debt) 22%, transparent) 0 1.5px, transparent 1.5px 6px);
  --hill: color-mix(in srgb, var(--foreground) 11%, transparent);
}

.charts { display: grid; grid-template-columns: repeat(auto-fit, minmax(15rem, 1fr)); align-items: start; gap: 1rem 1.5rem }
figure { --margins: 0 1.2rem 0 2.9rem; margin: 0 }
figcaption { margin: 0 0 0.9rem; color: var(--muted-foreground) }
h2 { color: var(--foreground) }

.plot { position: relative; height: clamp(14rem, 30vh, 22rem); margin: var(--margins); cursor: ew-resize; touch-action: pan-y; user-select: none }
.plot > :global(*) { position: absolute; pointer-events: none }
svg { width: 100%; height: 100%; overflow: visible }
polyline { fill: none; stroke: var(--tone); stroke-width: 1.5; stroke-linejoin: round; vector-effect: non-scaling-stroke }
polyline.chosen { stroke-width: 3.5 }
.before-trade { stroke-width: 2; stroke-dasharray: 2 4 }
polygon { fill: var(--hill) }

.tick, .audiences, .legend { font-size: 0.75rem; color: var(--muted-foreground) }
.tick { width: 100%; border-top: 1px solid var(--border) }
.tick span { position: absolute; right: calc(100% + 0.5rem); translate: 0 -55%; white-space: nowrap }
.tick.zero { border-color: var(--foreground); color: var(--foreground); font-weight: 700 }
.audiences { display: flex; justify-content: space-between; margin: var(--margins); padding-top: 0.35rem }
.audiences span { display: flex; justify-content: center; width: 0; white-space: nowrap }

.debt-zone { container-type: inline-size; height: 100%; border-right: 1px solid var(--debt); background: var(--hatching); text-align: center }
.debt-zone span { font-size: 0.75rem; font-weight: 700; color: var(--debt) }
@container (width < 3rem) { .debt-zone span { display: none } }

.cursor { height: 100%; border-left: 1px dashed var(--foreground) }
.dot, .even, .reading { position: absolute; width: 0.8rem; height: 0.8rem; border-radius: 50%; translate: -50% -50% }
.even { border: 3px solid var(--tone); background: var(--card) }
.dot { background: var(--tone) }

.reading b {
  position: absolute;
  inset: auto 0.8rem 0.9rem auto;
  padding: 0.05rem 0.4rem;
  border-radius: 0.3rem;
  font-size: 0.8rem;
  white-space: nowrap;
  color: var(--card);
  background: var(--tone);
}

.reading small { display: block; font-size: 0.7rem; color: inherit }
.below b { inset-block: 0.9rem auto }
.flipped b { inset-inline: 0.8rem auto }

.legend { display: flex; flex-wrap: wrap; gap: 0.2rem 1rem }
.legend span::before { display: inline-block; width: 0.8rem; height: 0.8rem; margin-right: 0.35rem; vertical-align: -0.15rem }
.key-even::before { content: ""; border: 3px solid; border-radius: 50% }
.key-debt::before { content: ""; border: 1px solid var(--debt); background: var(--hatching) }
.key-forecast::before { content: ""; background: var(--muted-foreground); opacity: 0.4; clip-path: polygon(0 100%, 60% 15%, 100% 100%) }
.legend .key-before::before { content: ""; height: 0.5rem; border-top: 2px dotted }

@media screen {
  .on-paper { display: none }
}

@media print {
  .legend .end { display: none }
}
