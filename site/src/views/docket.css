.rows { max-height: 27.5rem }
.rows :global(tr:not(:hover)) { --row-background: var(--panel) }
.rows :global(th) { background: var(--panel) }

.digits { font-size: 0.82rem }
.times { color: var(--muted-foreground) }
.verdict { color: var(--tone) }
.verdict:has(.changed) { white-space: normal }
.changed { color: var(--sky) }
.miscalled { color: var(--miscalled) }
.link { color: var(--ivory); text-decoration-color: var(--input); white-space: nowrap }

/* The gauge is as tall as the rows' box, which only reaches its limit when it has to scroll. */
.frame { position: relative; margin-bottom: 1.4rem }
.gauge { position: absolute; inset: 0; container-type: size; pointer-events: none }

.more {
  position: absolute;
  inset: 100% 0 auto;
  display: flex;
  align-items: center;
  justify-content: center;
  gap: 0.4rem;
  height: 0;
  margin: 0;
  overflow: hidden;
  color: var(--brass);
}

@container (height > 27.4rem) {
  .more { height: 1.8rem; border-top: 1px solid var(--rule) }
}
