@import "stet/look";

@palette { color: #6d2a6b; gray: warm }

:root {
  --font-heading: "Iowan Old Style", "Palatino Linotype", Georgia, "Liberation Serif", serif;
  --paper: light-dark(#f7f2ea, #100c0f);
  --curtain: #32122f;
  --bulb: #f5c65b;
  --company: light-dark(#b57a00, #e9b949);
  --venue: light-dark(#803a84, #cf94d6);
  --fees: light-dark(#7b7470, #9d9691);
  --debt: light-dark(#c0262d, #ff8a8a);
  --suits: light-dark(#1f8a4c, #5fd18d);
}

/* Whatever stands for a party or a deal is drawn in its --tone. Red is kept for debts and losses. */
.company { --tone: var(--company) }
.venue { --tone: var(--venue) }
.fees { --tone: var(--fees) }
.debt { --tone: var(--debt) }
.deal-0 { --tone: light-dark(#2456c4, #7da6ff) }
.deal-1 { --tone: light-dark(#0b8a6f, #45cfae) }
.deal-2 { --tone: light-dark(#d9650d, #ffa057) }
.deal-3 { --tone: light-dark(#c9359a, #f58ad0) }
.deal-4 { --tone: light-dark(#3b3f4a, #d3d6de) }
.deal-5 { --tone: light-dark(#748700, #bfd34a) }

body { min-height: 100dvh; background: var(--paper) }
.app { --gutter: max(1rem, (100% - 90rem) / 2); font-variant-numeric: lining-nums }
main { padding: 0 var(--gutter) 3rem }

/* The dots along the bottom are a marquee's bulbs. */
.masthead {
  display: flex;
  flex-wrap: wrap;
  align-items: center;
  gap: 0.5rem 0.9rem;
  padding: 0.7rem var(--gutter) 1.2rem;
  color: #fff7ea;
  background:
    radial-gradient(circle, var(--bulb) 1.5px, #f5c65b33 2.5px, transparent 5px) bottom / 18px 14px repeat-x,
    var(--curtain);

  > svg { width: 2.2rem; height: 2.2rem; color: var(--bulb) }
  hgroup { flex: 1 1 15rem; min-width: 0; display: block; overflow-wrap: anywhere }
  h1 { font-size: 1.45rem; line-height: 1.15 }
  p { margin: 0; font-size: 0.85rem; color: #e3cfdf }
}

.deal-bar { display: flex; align-items: center; gap: 0.5rem; margin: 0.4rem 0 0.9rem }
.deal-bar [role="tablist"] { flex: 1; flex-wrap: wrap; row-gap: 0; min-width: 0 }

.deal-name { display: inline-flex; align-items: center; text-align: left }

.deal-name::before {
  content: "";
  flex: none;
  width: 1rem;
  margin-right: 0.45rem;
  border-top: 4px solid var(--tone);
  border-radius: 2px;
}

.workspace, .overview, .details { display: grid; grid-template-columns: minmax(0, 1fr); align-content: start; gap: 0.9rem; margin: 0; padding: 0 }

/* On a wide screen, the editor stays in view beside whatever it's changing. */
@media screen and (width >= 66rem) {
  .workspace { grid-template: "editor overview" "editor details" 1fr / 25.5rem minmax(0, 1fr) }
  .editor { grid-area: editor; align-self: start; position: sticky; top: 0.75rem; max-height: calc(100dvh - 1.5rem); overflow-y: auto }
}

.panel {
  display: grid;
  grid-template-columns: minmax(0, 1fr);
  align-content: start;
  gap: 0.8rem;
  padding: 1rem 1.15rem;
  border: 1px solid var(--border);
  border-radius: 0.75rem;
  background: var(--card);

  > header { display: flex; flex-wrap: wrap; align-items: center; justify-content: space-between; gap: 0.5rem }
  h2 { margin: 0; font: 700 1.3rem/1.3 var(--font-heading) }
  p { margin: 0 }
  hgroup { gap: 0 }
  hgroup p { font-size: 0.85rem; color: var(--muted-foreground) }
}

.slider, .slider input { width: 100% }
.loss { color: var(--debt) }
.working { display: block; font-weight: 400; color: var(--muted-foreground) }

.tag {
  padding: 0.1rem 0.5rem;
  border-radius: 1rem;
  font-size: 0.75rem;
  font-weight: 600;
  color: color-mix(in srgb, var(--tone) 60%, var(--foreground));
  background: color-mix(in srgb, var(--tone) 18%, var(--card));
}

/* The five tabs close up on a small phone, so that none is out of sight. */
.editor [role="tablist"] { justify-content: space-between; flex-wrap: wrap; gap: 0 0.4rem }
.editor [role="tab"] { font-size: 0.875rem }
.editor-body { display: grid; grid-template-columns: minmax(0, 1fr); gap: 1rem; margin: 0; padding: 0; font-size: 0.9rem }
.editor h3 { margin: 0; font: 700 0.95rem var(--font-sans); color: var(--foreground) }
.hint { font-size: 0.8rem; color: var(--muted-foreground) }
.summary { padding: 0.7rem 0.9rem; border-radius: var(--radius); background: var(--paper) }
.summary span { white-space: nowrap }
.house { display: grid; grid-template-columns: minmax(0, 1fr) 5rem; gap: 0.4rem }
.entries { display: grid; gap: 0.35rem }
.entry { display: grid; grid-template-columns: minmax(0, 1fr) var(--figures, 4.4rem 4.8rem) 1.8rem; align-items: center; gap: 0.35rem }
.headings { align-items: baseline; font-size: 0.75rem; color: var(--muted-foreground) }
.headings span { text-align: right }
.add { justify-self: start; color: var(--primary-text) }
.name-field { width: 100%; min-width: 0; padding-inline: 0.5rem; text-overflow: ellipsis }
.number-field { flex-wrap: nowrap; gap: 0.15rem; min-width: min-content; padding-inline: 0.5rem }
.number-field input { width: 100%; padding-inline: 0; text-align: right }
.costs { --figures: 7rem }
.limits label { display: flex; align-items: center; justify-content: space-between; gap: 0.5rem; font-weight: 400 }
.limits .number-field { flex: none; width: 8.5rem }
.total { padding-right: 0.55rem; font-size: 0.95rem; font-weight: 700; color: var(--foreground) }

.terms > li { gap: 0; padding: 0; background: var(--paper) }
.terms .sortable-handle { touch-action: pan-y }

.term {
  flex: 1;
  min-width: 0;
  display: grid;
  grid-template-columns: minmax(0, 1fr);
  gap: 0.35rem;
  padding: 0.3rem 0.45rem 0.6rem 0.7rem;
  border-left: 3px solid var(--tone);
  border-radius: 0 var(--radius) var(--radius) 0;
  background: var(--card);
}

.term header { display: flex; align-items: center; justify-content: space-between }
.term h3 { overflow-wrap: anywhere; color: color-mix(in srgb, var(--tone) 60%, var(--foreground)) }
.term label { font-weight: 400 }
.term .number-field { flex: none; width: 4.4rem }
.term .number-field.money { width: 6rem }
.sentence, .fee-fields { display: flex; flex-wrap: wrap; align-items: center; gap: 0.35rem 0.45rem }
.sentence label { margin-left: auto; padding-right: 0.4rem }
.fee-fields select { flex: 1; width: auto }
.deal-heading { display: flex; gap: 0.25rem }
.deal-heading input { font-weight: 600 }

.panel tr { --row-background: var(--card) }

/* A phone's cards, and paper, would otherwise break a long amount to make it fit. */
.panel td.numeric > *, .tag { white-space: nowrap }
.statement td:not(.wrap) { min-width: max-content }
.comparison th, .comparison th button { height: auto; white-space: normal; text-align: right; line-height: 1.25 }
.comparison th { padding-bottom: 0.4rem }
.comparison th:first-child { width: 24%; text-align: left }
.comparison [aria-current="true"] { font-weight: 700 }
.comparison h3 { margin: 0; font: 700 1.1rem/1.3 var(--font-heading) }
.risk-table { display: grid; grid-template-columns: minmax(0, 1fr); gap: 0.6rem; margin-top: 0.5rem }
.crossed-lines { display: grid; gap: 0.4rem; margin: 0; padding: 0.7rem 0.9rem; list-style: none; border-radius: var(--radius); font-size: 0.9rem; background: var(--paper); overflow-wrap: anywhere }
.crossed-lines .deal-name { display: inline; font-weight: 700 }
.crossed-lines .deal-name::before { display: inline-block; vertical-align: middle }

/* A red line may only be shown in the editor, the trade's panel or something that's private. */
@media print {
  body { min-height: 0; background: none; print-color-adjust: exact }
  .masthead .row, .deal-bar, .panel.editor, .panel.trade, .private { display: none }
  main { padding-block: 1rem 0 }
  .panel, .panel tr { break-inside: avoid }

  /* A grid doesn't grow by the room that's lost where a table crosses a sheet, so it would print
     what follows on top of the last rows. */
  .workspace, .details, .details > .panel { display: block }
  .details, .details > .panel + .panel { margin-top: 0.9rem }
  .details > .panel > :not(:first-child) { margin-top: 0.8rem }
}
