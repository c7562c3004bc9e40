.track {
  position: relative;
  display: flex;
  align-items: center;
  height: 100%;
  padding-inline: 0.4rem;
  background: var(--night);
}

.deadline { inset-block: 0; width: 1px; background: var(--brass) }
.far { color: var(--tone); font-size: 0.7rem; white-space: nowrap }
.after { margin-left: auto }
.beside-head { padding-inline: 0.65rem }

.range {
  inset-block: 18%;
  border: 1px solid var(--tone);
  border-radius: 4px;
  background: color-mix(in srgb, var(--tone) 45%, transparent);
}

.first {
  inset-block: 6%;
  border: 1px dashed var(--muted-foreground);
  border-radius: 4px;
  background: color-mix(in srgb, var(--muted-foreground) 20%, transparent);
  opacity: 0.55;
}

.arrival { width: 5px; height: 5px; border-radius: 50%; background: white }

@media (prefers-reduced-motion: no-preference) {
  .range { animation: stamp 0.25s ease-out }
}

@keyframes stamp {
  from { scale: 1 2.5; background: var(--tone) }
}

@media (forced-colors: active) {
  .deadline, .arrival { background: CanvasText }
  .deadline { width: 2px }
}
