.bar, .mark, .axis span { position: absolute }
.mark, .axis span { translate: -50% }

.axis { position: relative; height: 1.1rem; white-space: nowrap }
.zero { color: var(--ivory) }
