.rows { max-height: 27.5rem }
.rows :global(tr:not(:hover)) { --row-background: var(--panel) }
.rows :global(th) { background: var(--panel) }

.digits { font-size: 0.82rem }
.times { color: var(--muted-foreground) }
.verdict { color: var(--tone) }
.changed { color: var(--sky) }
.miscalled { color: var(--wrong) }
.link { color: var(--ivory); text-decoration-color: var(--input); white-space: nowrap }
