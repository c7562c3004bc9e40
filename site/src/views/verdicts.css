.panel { --title-width: 9rem }

dl { --tone: var(--muted-foreground); display: grid; grid-template-columns: repeat(4, 1fr); gap: 0.5rem; margin: 0 }
dl > div { padding-left: 0.6rem; border-left: 2px solid var(--tone) }
dt { color: var(--muted-foreground); font-size: 0.78rem; font-weight: normal }
dd { margin: 0; color: var(--tone); font: 1.5rem / 1.1 var(--font-digits) }
.miscalled { --tone: var(--miscalled) }

/* The list is as tall as the panel beside it allows. A reversed column stays scrolled to its end. */
.scroller {
  display: flex;
  flex: 1 1 19rem;
  flex-direction: column-reverse;
  overflow-y: auto;
  contain: size;
}

.filings {
  display: flex;
  flex: 1 0 auto;
  flex-direction: column;
  background: linear-gradient(to right, transparent var(--title-width), var(--night) 0);
}

.filing, .axis-row { display: grid; grid-template-columns: var(--title-width) 1fr; gap: 0; width: 100% }
.filing { flex: none; height: 1rem; min-height: 0; padding: 0; border: 0; border-radius: 0; line-height: 1rem }
.axis-row { margin-top: -0.4rem }

.title {
  overflow: hidden;
  color: var(--tone, var(--muted-foreground));
  font-size: 0.75rem;
  text-align: start;
  text-overflow: ellipsis;
  white-space: nowrap;
}

.filing:hover .title { color: var(--ivory); text-decoration: underline }

.waiting {
  display: grid;
  flex: 1;
  place-content: center;
  justify-items: center;
  gap: 0.6rem;
  margin-left: var(--title-width);
  padding: 0.6rem 2rem;
  text-align: center;
}

.legend { margin: -0.4rem 0 0; text-align: end }
#suggestion { margin: 0.3rem 0 0 }
#outcome { margin: 0; color: var(--ivory) }
