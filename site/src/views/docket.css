.digits { font-size: 0.82rem }
.times { color: var(--muted-foreground) }
.verdict { color: var(--tone) }
.miscalled { color: var(--wrong) }
.link { color: var(--ivory) }
