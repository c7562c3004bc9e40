button[aria-pressed="true"] {
  border-color: var(--bad);
  background: color-mix(in srgb, var(--bad) 18%, var(--panel));
  color: var(--bad);
}
