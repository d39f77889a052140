.controls label { display: flex; align-items: center; gap: 0.5rem }
.controls :global(.number-field) { width: 6rem }

/* The four figures read as a sum: takings = fees + venue + company. One that doesn't fit on the
   row goes on the next. */
.shares { display: flex; flex-wrap: wrap; gap: 0.75rem 1.4rem; margin: 0 }
.shares > div { flex: 4; position: relative; padding-top: 0.4rem; border-top: 4px solid var(--tone, var(--foreground)) }
.shares > :is(.takings, .fees) { flex: 3 }
.shares > div + div::before { content: "+"; position: absolute; top: 1.6rem; left: -1.05rem; font-size: 1.25rem; color: var(--muted-foreground) }
.shares > div.fees::before { content: "=" }
dt { font-size: 0.85rem; font-weight: 600 }
dd { margin: 0; font: 700 1.4rem/1.3 var(--font-heading) }
.debt dd { color: var(--debt) }
dt + dd { white-space: nowrap }
.after-costs { font: 0.8rem/1.4 var(--font-sans) }
.overrun { font: 700 0.8rem/1.4 var(--font-sans) }

.debt-notice {
  display: flex;
  align-items: center;
  gap: 0.75rem;
  padding: 0.7rem 1rem;
  border: 2px solid var(--debt);
  border-radius: var(--radius);
  color: var(--debt);
  background: color-mix(in srgb, var(--debt) 8%, var(--card));
}

.debt-notice strong { font-size: 1.15rem }

@media (width < 40rem) {
  .shares { padding-left: 1.05rem }
  .shares > div:is(.takings, .fees, .venue, .company) { flex: 1 40% }
  dd { font-size: 1.2rem }
}

@media print {
  .controls, .statement > :global(.slider) { display: none }
}
