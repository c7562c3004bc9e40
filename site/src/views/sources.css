.panel { container-type: inline-size }

.lane {
  --tone: var(--muted-foreground);
  display: grid;
  grid-template: "name track side" / 7.5rem 1fr 16rem;
  align-items: center;
  column-gap: 0.9rem;
}

.is-agrees { --tone: var(--good) }
.is-rejected { --tone: var(--bad) }
.is-unconfirmed { --tone: var(--doubt) }
.is-removed .name { color: var(--muted-foreground) }

.name { grid-area: name; line-height: 1.2 }
.name small { display: block; color: var(--tone); font-size: 0.78rem }
.lane > p, .faults { grid-area: side; margin: 0; line-height: 1.3 }
.under-track { grid-area: track; padding-top: 0.2rem }

.faults, fieldset { display: flex; gap: 0.25rem }
.faults > button { flex: 1 }
fieldset { flex-direction: row; margin: 0; padding: 0; border: 0 }

.track { grid-area: track; position: relative; height: 2.7rem; background: var(--night) }
#votes .track { height: 4.6rem; border-block: 1px solid var(--rule) }

/* This is the line of the true time. */
.track::after {
  content: "";
  position: absolute;
  inset: 0 auto 0 50%;
  border-left: 1px solid var(--ivory);
  opacity: 0.7;
  pointer-events: none;
}

.reply, .possible, .best { transition: left 0.12s, width 0.12s; border-radius: 4px }

.reply {
  inset-block: 26%;
  border: 1px solid var(--tone);
  background: color-mix(in srgb, var(--tone) 40%, transparent);
}

.step { bottom: 0; min-width: 1px; background: #3a4a66 }
.step.majority { background: var(--sky) }
.needed { position: absolute; inset-inline: 0; border-top: 1px dashed var(--muted-foreground) }
.possible { inset-block: 20%; border: 1px solid var(--sky) }
.best { inset-block: 32%; min-width: 2px; background: var(--sky) }

/* The slider covers 1.5 of the track's 2 seconds each way, so its thumb rides on the reply's bar. */
.slider {
  --thumb: 10px;
  position: absolute;
  z-index: 1;
  top: 0;
  left: calc(12.5% - var(--thumb) / 2);
  width: calc(75% + var(--thumb));
  height: 100%;
  margin: 0;
  padding: 0;
  appearance: none;
  background: none;
  cursor: ew-resize;
}

.slider::-webkit-slider-runnable-track { height: 24px; background: none }
.slider::-moz-range-track, .slider::-moz-range-progress { background: none }

.slider::-webkit-slider-thumb {
  appearance: none;
  width: var(--thumb);
  height: 24px;
  margin: 0;
  border: 2px solid var(--night);
  border-radius: 5px;
  background: var(--ivory);
  box-shadow: none;
}

.slider::-moz-range-thumb {
  box-sizing: border-box;
  width: var(--thumb);
  height: 24px;
  border: 2px solid var(--night);
  border-radius: 5px;
  background: var(--ivory);
}

/* Only the thumb can be seen, but the slider covers most of the track. So only the thumb takes
   touches, or a tap or a sideways swipe on what looks like a diagram would start a lie. Scrolling
   needs no rule here, since slider.stet guards every slider against that. */
@media (pointer: coarse) {
  .slider { --thumb: 18px; pointer-events: none }
  .slider::-webkit-slider-thumb { pointer-events: auto; opacity: 0.7 }
  .slider::-moz-range-thumb { pointer-events: auto; opacity: 0.7 }
}

#finding { margin: 0; color: var(--ivory) }

@container (width < 40rem) {
  .lane { grid-template: "name side" "track track" / 1fr 14.5rem; gap: 0.3rem }
  .lane:has(.name) { margin-top: 0.7rem }
}

/* Forced colors wipe out every background that isn't a system color. */
@media (forced-colors: active) {
  .step { background: CanvasText; opacity: 0.5 }
  .step.majority, .best { background: Highlight; opacity: 1 }
}
