.briefing {
  margin: 0;
  padding: 0.6rem 0 0;
  color: var(--ivory);
}
