.controls label { display: flex; align-items: center; gap: 0.5rem }
.controls :global(.number-field) { width: 6rem }

/* The four figures read as a sum: takings = fees + venue + company. */
.shares { display: grid; grid-template-columns: 3fr 3fr 4fr 4fr; gap: 0.75rem 2rem; margin: 0 }
.shares > div { position: relative; padding-top: 0.4rem; border-top: 4px solid var(--tone, var(--foreground)); overflow-wrap: anywhere }
.shares > div + div::before { content: "+"; position: absolute; top: 1.6rem; left: -1.4rem; font-size: 1.25rem; color: var(--muted-foreground) }
.shares > div.fees::before { content: "=" }
dt { font-size: 0.85rem; font-weight: 600 }
dd { margin: 0; font: 700 1.4rem/1.3 var(--font-heading) }
.debt dd { color: var(--debt) }
.after-costs { font: 0.8rem/1.4 var(--font-sans) }
.overrun { font: 700 0.8rem/1.4 var(--font-sans) }

.debt-notice {
  display: flex;
  align-items: center;
  gap: 0.75rem;
  padding: 0.7rem 1rem;
  border: 2px solid var(--debt);
  border-radius: var(--radius);
  color: var(--debt);
  background: color-mix(in srgb, var(--debt) 8%, var(--card));
}

.debt-notice strong { font-size: 1.15rem }

@media (width < 40rem) {
  .shares { grid-template-columns: 1fr 1fr; padding-left: 1.3rem }
  dd { font-size: 1.2rem }
}

@media print {
  .controls, .statement > :global(input) { display: none }
}
