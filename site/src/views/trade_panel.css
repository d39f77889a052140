/* The header keeps its height as its buttons appear, so the slider stays under the pointer. */
.panel.trade { gap: 0.4rem; container-type: inline-size }
header { min-height: 2rem }

.seesaw { display: grid; grid-template-columns: minmax(7.5rem, min-content) minmax(0, 1fr) 11rem; align-items: start; gap: 0.5rem 1.25rem }
label, .share { gap: 0.15rem; font-size: 0.85rem; font-weight: 600 }
label { display: flex; flex-direction: column; align-items: stretch }
label :global(.number-field), label :global(input) { font: 700 1.3rem var(--font-heading) }
.beam { display: flex; flex-wrap: wrap; justify-content: space-between; padding-top: 1.2rem }
small { display: block; font-size: 0.75rem; font-weight: 400; color: var(--muted-foreground) }
strong { display: block; font: 700 1.9rem/1.1 var(--font-heading); color: var(--venue) }
.verdict { font-size: 0.9rem }

@media (width < 40rem) {
  .seesaw { display: flex; flex-wrap: wrap }
  .beam { order: -1; width: 100%; padding: 0 }
  label { width: 7.5rem; min-width: min-content }
  .share { flex: 1; text-align: right }
}

/* There's no room beside the heading, so the buttons appear at the bottom. */
@container (width < 40rem) {
  .panel > header { display: contents }
  header .row { order: 1 }
}
