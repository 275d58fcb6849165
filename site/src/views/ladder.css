.ladder {
  --handle: 18px;
  position: relative;
  padding-top: 6px;
}

/* The bar is inset by half a handle, so that the handle's middle is at the limit. */
.rungs {
  position: relative;
  display: flex;
  height: 44px;
  margin-inline: calc(var(--handle) / 2);
  overflow: hidden;
  border-radius: 6px;
}

.rung {
  container-type: inline-size;
  flex: none;
  align-content: center;
  background: var(--priority);
  box-shadow: inset -1px 0 var(--night);
  color: var(--night);
  font-size: 0.8125rem;
  line-height: 1.2;
  text-align: center;
  white-space: nowrap;

  span { position: relative; z-index: 1 }
  b { display: block; font-weight: 650 }
}

@container (max-width: 4.25rem) {
  .rung span { display: none }
}

.flowed { --priority: #b4c0d4 }

.lost {
  position: absolute;
  inset-block: 0;
  background: repeating-linear-gradient(135deg, #ff8f97e6 0 3px, #ffd9dcd9 3px 9px);
}

/* The handle hangs below the bar, where it can't cover a label. */
.rail { position: relative; height: 22px; margin-inline: calc(var(--handle) / 2) }

.handle {
  position: absolute;
  inset-block: -4px 0;
  width: var(--handle);
  translate: -50%;
  background: var(--foreground);
  border-radius: 0 0 5px 5px;
  clip-path: polygon(50% 0, 100% 40%, 100% 100%, 0 100%, 0 40%);
}

/* The slider lies unseen over both, so either can be dragged. */
input {
  position: absolute;
  inset: 0 0 auto;
  z-index: 2;
  width: 100%;
  height: 72px;
  margin: 0;
  padding: 0;
  appearance: none;
  background: none;
  cursor: ew-resize;
}

input::-webkit-slider-runnable-track { height: 72px; background: none }
input::-moz-range-track { background: none }
input::-webkit-slider-thumb { width: var(--handle); height: 72px; margin: 0; appearance: none; opacity: 0 }
input::-moz-range-thumb { width: var(--handle); height: 72px; border: 0; opacity: 0 }

p {
  display: flex;
  justify-content: space-between;
  max-width: none;
  margin: 0.25rem calc(var(--handle) / 2) 0;
  color: var(--muted-foreground);
  font-size: 0.8125rem;
}
