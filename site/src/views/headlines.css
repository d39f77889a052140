.headlines {
  display: grid;
  grid-template-columns: repeat(auto-fit, minmax(13rem, 1fr));
  gap: 0.75rem;
}

/* The mask bites a notch out of each end, as on a ticket. */
.stub {
  --notch: transparent 0.5rem, black calc(0.5rem + 0.5px);
  padding: 0.8rem 1rem 0.8rem 2.1rem;
  position: relative;
  border-radius: 0.4rem;
  background: color-mix(in srgb, var(--tone) 17%, var(--card));
  mask: radial-gradient(circle at left, var(--notch)), radial-gradient(circle at right, var(--notch));
  mask-composite: intersect;
}

.stub::before {
  content: "";
  position: absolute;
  inset: 0 auto 0 1.15rem;
  border-left: 2px dotted color-mix(in srgb, var(--tone) 60%, transparent);
}

.stub.clear { --tone: var(--fees) }

h2 { margin: 0; font: 600 0.85rem var(--font-sans) }
strong { display: block; font: 700 1.65rem/1.3 var(--font-heading); color: color-mix(in srgb, var(--tone) 70%, var(--foreground)) }
p { margin: 0; font-size: 0.85rem }
