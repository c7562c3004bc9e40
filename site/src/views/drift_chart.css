.chart { display: grid; grid-template-columns: auto 1fr; gap: 0.4rem }

.ticks {
  display: flex;
  flex-direction: column;
  justify-content: space-between;
  font-size: 0.7rem;
  line-height: 1;
  text-align: end;
}

svg { width: 100%; height: 5rem; border-radius: 6px; background: var(--night) }
line, polyline { fill: none; vector-effect: non-scaling-stroke }
polygon { fill: var(--sky); opacity: 0.25 }
polygon.adrift { fill: var(--doubt); opacity: 0.35 }
polyline { stroke: var(--sky); stroke-width: 2; stroke-linejoin: round }
.truth { stroke: var(--ivory); opacity: 0.5 }
.midnight { stroke: var(--brass); stroke-dasharray: 3 3 }

/* An <svg> keeps its own colors when they're forced, so its faint marks are made stronger. */
@media (forced-colors: active) {
  polygon, polygon.adrift { opacity: 0.55 }
  polyline { stroke: white }
  .truth { opacity: 1; shape-rendering: crispEdges }
}
