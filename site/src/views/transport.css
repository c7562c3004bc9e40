.transport {
  z-index: 3;
  display: flex;
  flex-wrap: wrap;
  align-items: center;
  gap: 0.5rem 1.25rem;
  padding: 0.5rem 1rem;
  border: 1px solid color-mix(in srgb, var(--brass) 35%, var(--panel));
  border-radius: 12px;
  /* Forced colors drop the gradient, and then the color under it keeps the bar opaque. */
  background: linear-gradient(100deg, #27261f, var(--panel) 35%) var(--panel);
  box-shadow: 0 0 14px 8px var(--night);
}

@media (width >= 56rem) {
  .transport { position: sticky; top: 0.4rem }

  /* Keeps the focus clear of the bar, even of two rows, unless the focus is in the bar. */
  :global(html):has(.transport:not(:focus-within)) { scroll-padding-top: 8.5rem }
}

.true-time, .buttons { display: flex; align-items: center }
.true-time { gap: 0.75rem }
.buttons { gap: 0.25rem }
.buttons .primary { width: 6.25rem }

#true-time {
  color: var(--ivory);
  font-size: 1.6rem;
  line-height: 1.1;
}

.timeline { flex: 1 1 15rem }
.timeline .slider { display: block; width: 100%; margin: 0 }

/* The margins are half of the slider's thumb, so that a mark lines up with the thumb's middle. */
.marks { position: relative; height: 1.1rem; margin-inline: 8px }
.marks span { position: absolute; translate: -50% }
.marks .midnight { color: var(--brass) }
