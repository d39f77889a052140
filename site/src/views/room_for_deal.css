.marks { position: relative; flex-basis: 100%; height: 0.4rem; margin-bottom: 0.15rem }
.marks span { position: absolute; inset-block: 0; box-sizing: content-box; margin-left: -1px; padding-inline: 1px; border-radius: 1px; background: var(--suits) }

.room { order: 2; display: grid; gap: 0.4rem; margin-top: 0.4rem; padding: 0.7rem 0.9rem; border-radius: var(--radius); font-size: 0.9rem; background: var(--paper) }
.hint { order: 2 }

/* This is as tall while it's looking as it is with one stretch, so that the page keeps still. */
.findings { display: grid; align-content: start; gap: 0.15rem; min-height: 2.7rem }
.standing { justify-content: space-between; min-height: 2rem }
.standing p { flex: 1 1 14rem }
.standing button { border: 1px solid var(--suits); background: var(--card) }
.headline { font: 700 1.05rem/1.35 var(--font-heading) }
.suits::before { content: ""; display: inline-block; width: 1rem; height: 0.4rem; margin-right: 0.45rem; vertical-align: 0.15rem; background: var(--suits) }
.alone { padding-left: 0.5rem; border-left: 3px solid var(--tone) }
.looking, small { color: var(--muted-foreground) }
small { font-size: 0.75rem }
