main {
  display: flex;
  flex-direction: column;
  gap: 0.75rem;
  max-width: 88rem;
  margin-inline: auto;
  padding: 1rem clamp(0.6rem, 2vw, 1.5rem) 3rem;
}

header, hgroup {
  display: flex;
  flex-wrap: wrap;
  align-items: baseline;
  justify-content: space-between;
  gap: 0.25rem 1rem;
}

h1 {
  color: var(--ivory);
  font-size: 1.7rem;
}

.servers, .pair {
  display: grid;
  gap: 0.75rem;
}

@media (width >= 56rem) {
  .servers { grid-template-columns: repeat(3, 1fr) }
}

@media (width >= 78rem) {
  .pair { grid-template-columns: minmax(0, 1fr) calc((100% - 1.5rem) / 3) }
}
