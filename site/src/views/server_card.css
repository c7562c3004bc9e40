.panel { gap: 0.45rem; container-type: inline-size }
.adrift { border-color: color-mix(in srgb, var(--doubt) 55%, var(--panel)) }

.reading { margin-right: auto; color: var(--sky); font-size: 1.25rem; line-height: 1 }
.adrift .reading { color: var(--doubt) }

dl { display: grid; grid-template-columns: repeat(3, 1fr); gap: 0.25rem; margin: 0 }
dt { color: var(--muted-foreground); font-size: 0.75rem; font-weight: normal }
dd { margin: 0; font-family: var(--font-digits); white-space: nowrap }

/* This keeps its one line while it's empty, so that the controls below stay where they are. */
.overshoot { height: 1lh; margin: 0; color: var(--doubt); line-height: 1.1; white-space: nowrap }

.controls { display: flex; flex-wrap: wrap; gap: 0.25rem }
.crystal { display: flex; flex: 1 1 9rem; align-items: center; gap: 0.25rem }
.controls .slider { flex: 1; width: 0; min-width: 0; margin-inline: 0.5rem 0 }
.file { color: var(--brass) }
.drift { min-width: 5rem; text-align: end; white-space: nowrap }

@container (width < 22.5rem) {
  .reading { order: 1; width: 100% }
}
