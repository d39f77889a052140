/* These figures aren't red, so that the debt in the stub above them still stands out. */
.risk-figures { display: grid; grid-template-columns: repeat(auto-fit, minmax(min(17.5rem, 100%), 1fr)); gap: 0.6rem 1.25rem; margin-top: 0.4rem }
dl { display: grid; grid-template-columns: 1fr 1fr; gap: 0 0.75rem; margin: 0; padding-left: 0.7rem; border-left: 3px solid var(--tone) }
dl > div { display: grid; grid-row: span 3; grid-template-rows: subgrid }
dt { font-size: 0.8rem; font-weight: 600 }
dd { margin: 0; font: 700 1.15rem/1.3 var(--font-heading); white-space: nowrap }
@container (width < 16rem) { dd { font-size: 1rem } }
.before { font: 0.8rem/1.4 var(--font-sans); color: var(--muted-foreground) }
