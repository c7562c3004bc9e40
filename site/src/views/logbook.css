.scroller { flex: 1 1 14rem; overflow-y: auto; contain: size }

ol { margin: 0; padding: 0; list-style: none }

li {
  display: flex;
  align-items: baseline;
  gap: 0.75rem;
  margin: 0;
  padding: 0.4rem 0.2rem;
  border-top: 1px solid var(--rule);
}

button { flex: none; font-size: 0.82rem }
.lost { color: var(--doubt) }
.found { color: var(--good) }

#ahead { border-bottom: 1px dashed var(--brass); color: var(--muted-foreground) }
#ahead p { margin-bottom: 0.4rem }
