@import "stet/look";

/* Brass on a night sky. The page is always dark, since it's always nearly midnight. */
@palette { color: #e0b25c; gray: cool }

:root {
  --font-heading: "Iowan Old Style", "Palatino Linotype", Palatino, Georgia, serif;
  --font-digits: ui-monospace, "SF Mono", Menlo, Consolas, monospace;
  --font-size: 14px;
  --night: #0b101a;
  --panel: #131b29;
  --rule: #263247;
  --ivory: #f4ead2;
  --brass: #e0b25c;
  --sky: #7ab8f5;
  --good: #5fd3a0;
  --doubt: #f2c14e;
  --bad: #ff8a7a;
  --miscalled: #e9a0ff;
  --background: light-dark(#fff, #0b101a);
  --card: light-dark(#fff, #131b29);
  --popover: light-dark(#fff, #182233);
  --muted: light-dark(#fff, #1b2638);
  --secondary: light-dark(#fff, #1e2a3d);
  --accent: light-dark(#fff, #233046);
  --border: #263247;
}

.digits {
  font-family: var(--font-digits);
  font-variant-numeric: tabular-nums;
  white-space: nowrap;
}

.caption {
  color: var(--muted-foreground);
  font-size: 0.78rem;
}

.panel {
  display: flex;
  flex-direction: column;
  gap: 0.6rem;
  min-width: 0;
  padding: 0.85rem 1rem;
  border: 1px solid var(--rule);
  border-radius: 12px;
  background: var(--panel);
}

.panel > header {
  display: flex;
  flex-wrap: wrap;
  align-items: center;
  justify-content: space-between;
  gap: 0.5rem;
}

.panel h2 {
  margin: 0;
  color: var(--ivory);
  font-size: 1.1rem;
}

.called-on_time { --tone: var(--good) }
.called-uncertain { --tone: var(--doubt) }
.called-late { --tone: var(--bad) }
