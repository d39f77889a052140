/* The legend shares this with the debt's zone, in chart_marks.css. */
.panel {
  --hatching: repeating-linear-gradient(-45deg, color-mix(in srgb, var(--debt) 22%, transparent) 0 1.5px, transparent 1.5px 6px);
}

.charts { display: grid; grid-template-columns: repeat(auto-fit, minmax(15rem, 1fr)); align-items: start; gap: 1rem 1.5rem }
figure { margin: 0 }
figcaption { margin: 0 0 0.9rem; color: var(--muted-foreground) }
h2 { color: var(--foreground) }

.legend { display: flex; flex-wrap: wrap; gap: 0.2rem 1rem; font-size: 0.75rem; color: var(--muted-foreground) }
.legend span::before { display: inline-block; width: 0.8rem; height: 0.8rem; margin-right: 0.35rem; vertical-align: -0.15rem }
.key-even::before { content: ""; border: 3px solid; border-radius: 50% }
.key-debt::before { content: ""; border: 1px solid var(--debt); background: var(--hatching) }
.key-forecast::before { content: ""; background: var(--muted-foreground); opacity: 0.4; clip-path: polygon(0 100%, 60% 15%, 100% 100%) }
.legend .key-before::before { content: ""; height: 0.5rem; border-top: 2px dotted }

@media screen {
  .on-paper { display: none }
}

@media print {
  .legend .end { display: none }
}
