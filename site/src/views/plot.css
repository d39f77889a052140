.plot, .audiences { margin: 0 1.2rem 0 2.9rem }
.plot { position: relative; height: clamp(14rem, 30vh, 22rem); cursor: ew-resize; touch-action: pan-y; user-select: none }
.plot > :global(*) { position: absolute; pointer-events: none }
.audiences { display: flex; justify-content: space-between; padding-top: 0.35rem; font-size: 0.75rem; color: var(--muted-foreground) }
.audiences span { display: flex; justify-content: center; width: 0; white-space: nowrap }
