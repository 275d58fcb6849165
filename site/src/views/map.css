/* The map is dark in both themes, like the screens in a control room. */
.map {
  --ink: #e8f0ff;
  --faint: #9db0d0;
  min-width: 0;
  overflow: hidden;
  border-radius: 14px;
  background: radial-gradient(#ffffff12 1px, transparent 1px) 0 0 / 20px 20px, var(--night);
  color: var(--faint);
  color-scheme: dark;
}

.scroller { overflow-x: auto }
svg { display: block; width: 100%; min-width: 760px; max-width: none; height: auto }

text { fill: var(--ink); font-size: 13.5px; font-weight: 600 }
.note { fill: var(--faint); font-size: 12px; font-weight: 400 }

.bare { fill: none; stroke: #3b4f75; stroke-width: 2 }
.cap { fill: var(--ink) }

.strand { transition: opacity 0.15s }
.strand.is-dim { opacity: 0.15 }
.gas { fill: var(--priority); stroke: var(--night); stroke-width: 0.6 }

.hatch { fill: var(--cut) }
.lost { stroke: var(--cut); stroke-width: 0.8 }

.drift {
  fill: none;
  stroke: #ffffffb0;
  stroke-dasharray: 5 25;
  stroke-linecap: round;
  stroke-width: 1.5;
}

@media (prefers-reduced-motion: no-preference) {
  .drift { animation: drift 1.4s linear infinite }
}

@keyframes drift {
  to { stroke-dashoffset: -30 }
}

.station {
  rect { fill: #2b4069; stroke: #7f97c2 }
  text { font-size: 12px; text-anchor: middle }
}

.source-mark { text-anchor: end }
.is-off .note { fill: #ff8b93; font-weight: 600 }

.tag {
  outline: none;
  cursor: pointer;

  rect { fill: var(--night); stroke: #7f97c2 }
  text { font-size: 12.5px; text-anchor: middle }
  &:is(:hover, :focus-visible) rect { stroke: white; stroke-width: 3 }
  &[aria-pressed=true] rect { fill: #c4232f; stroke: white }
}

footer {
  display: flex;
  flex-wrap: wrap;
  justify-content: space-between;
  gap: 0.25rem 1.5rem;
  padding: 0.25rem 1.25rem 0.75rem;
  font-size: 0.8125rem;

  p { margin: 0 }
}

ul {
  display: flex;
  flex-wrap: wrap;
  gap: 0 0.875rem;
  margin: 0;
  padding: 0;
  list-style: none;
}

li { margin: 0 }

li::before {
  display: inline-block;
  width: 0.625rem;
  height: 0.625rem;
  margin-inline-end: 0.3rem;
  border-radius: 3px;
  background: var(--priority);
  content: "";
}
