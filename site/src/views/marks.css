.bar, .mark, .axis span { position: absolute }
.mark, .axis span { translate: -50% }

.bar.runs-before { border-left-width: 0; border-top-left-radius: 0; border-bottom-left-radius: 0 }
.bar.runs-after { border-right-width: 0; border-top-right-radius: 0; border-bottom-right-radius: 0 }

.runs-before::before, .runs-after::after {
  content: "";
  position: absolute;
  top: 50%;
  height: clamp(7px, 60%, 12px);
  aspect-ratio: 0.8;
  background: var(--ivory);
  translate: 0 -50%;
}

.runs-before::before { left: 0; clip-path: polygon(100% 0, 0 50%, 100% 100%) }
.runs-after::after { right: 0; clip-path: polygon(0 0, 100% 50%, 0 100%) }

.axis { position: relative; height: 1.1rem; white-space: nowrap }
.zero { color: var(--ivory) }

/* Forced colors wipe out every background that isn't a system color. */
@media (forced-colors: active) {
  .runs-before::before, .runs-after::after { background: CanvasText }
}
