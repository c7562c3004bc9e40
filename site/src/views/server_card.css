.panel { gap: 0.45rem }
.adrift { border-color: color-mix(in srgb, var(--doubt) 55%, var(--panel)) }

.reading { color: var(--sky); font-size: 1.6rem; line-height: 1 }
.adrift .reading { color: var(--doubt) }

dl { display: grid; grid-template-columns: repeat(3, 1fr); gap: 0.25rem; margin: 0 }
dt { color: var(--muted-foreground); font-size: 0.75rem; font-weight: normal }
dd { margin: 0; font-family: var(--font-digits); white-space: nowrap }
