/* The label shrinks on a narrow chart, so that the longest amount keeps to one line. */
.loss-line { container-type: inline-size; width: 100%; margin-top: -1px; border-top: 2px dashed var(--debt) }
.affords { font-size: 0.75rem; font-weight: 600; color: var(--debt) }
p.affords { padding-top: 0.3rem; text-align: center; text-wrap: balance }

.loss-line span {
  position: absolute;
  inset: 0.3rem 0 auto auto;
  z-index: 1;
  font-size: min(0.75rem, 5.8cqi);
  line-height: 0.9rem;
  white-space: nowrap;
  background: color-mix(in srgb, var(--card) 85%, transparent);
}

.loss-line.over span { inset-block: auto calc(0.3rem + 2px) }
