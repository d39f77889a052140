.headlines {
  display: flex;
  flex-wrap: wrap;
  gap: 0.5rem 0.75rem;
}

/* The mask bites a notch out of each end, as on a ticket. */
.stub {
  --notch: transparent 0.5rem, black calc(0.5rem + 0.5px);
  flex: 1 1 10rem;
  container-type: inline-size;
  padding: 0.8rem 0.7rem 0.8rem 1.9rem;
  position: relative;
  border-radius: 0.4rem;
  background: color-mix(in srgb, var(--tone) 17%, var(--card));
  mask: radial-gradient(circle at left, var(--notch)), radial-gradient(circle at right, var(--notch));
  mask-composite: intersect;
}

.stub::before {
  content: "";
  position: absolute;
  inset: 0 auto 0 1.15rem;
  border-left: 2px dotted color-mix(in srgb, var(--tone) 60%, transparent);
}

.stub.clear { --tone: var(--fees) }

h2 { margin: 0; font: 600 min(0.85rem, 9cqi) var(--font-sans) }
strong { display: block; font: 700 min(1.65rem, 15cqi)/1.3 var(--font-heading); color: color-mix(in srgb, var(--tone) 70%, var(--foreground)) }
p { margin: 0; font-size: 0.85rem }
