/* The header keeps its height as its buttons appear, so the slider stays under the pointer. */
.panel.trade { gap: 0.4rem; container-type: inline-size }
header { min-height: 2rem }

.seesaw { display: grid; grid-template-columns: 7.5rem minmax(0, 1fr) 11rem; align-items: start; gap: 0.5rem 1.25rem }
label, .share { gap: 0.15rem; font-size: 0.85rem; font-weight: 600 }
label :global(.number-field), label :global(input) { font: 700 1.3rem var(--font-heading) }
.beam { display: flex; flex-wrap: wrap; justify-content: space-between; padding-top: 1.2rem }
small { display: block; font-size: 0.75rem; font-weight: 400; color: var(--muted-foreground) }
strong { display: block; font: 700 1.9rem/1.1 var(--font-heading); color: var(--venue) }
.verdict { font-size: 0.9rem }

@media (width < 40rem) {
  .seesaw { grid-template-columns: 7.5rem 1fr }
  .beam { grid-area: 1 / 1 / 2 / 3; padding: 0 }
  .share { text-align: right }
}

/* There's no room beside the heading, so the buttons appear at the bottom. */
@container (width < 40rem) {
  .panel > header { display: contents }
  header .row { order: 1 }
}
