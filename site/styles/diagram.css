.viewport .zoomable-buttons { inset: 0.25rem 0.5rem auto auto; flex-direction: row-reverse }

.viewport .zoomable-buttons button {
  width: 1.75rem;
  min-width: 0;
  height: 1.75rem;
  min-height: 0;
  padding: 0;
}

.viewport .zoomable-buttons button:is(:disabled, [aria-disabled="true"]) { visibility: hidden }

.diagram { display: block; width: 100%; max-height: 70vh; user-select: none }
.diagram path { fill: none; stroke-linejoin: round }
.diagram text { fill: var(--ink); font-size: 15px; text-anchor: middle }

.diagram .highlight { stroke: var(--highlighter); stroke-width: 28; stroke-linecap: round }
.pipe .wall { stroke: var(--steel); stroke-width: 11 }
.pipe .bore { stroke: var(--paper); stroke-width: 8 }
.pipe .liquid { stroke: var(--fluid); stroke-width: 11 }
.pipe .bubbles { stroke: #fff; stroke-width: 3.5; stroke-dasharray: 0 12; stroke-linecap: round }

/* The two kinds of tick differ in shape as well as color, and fall between each other. */
.pipe .leftover { stroke: var(--fluid) }
.leftover[data-held="raw"] { stroke-width: 20; stroke-dasharray: 0 2 5 11 }
.leftover[data-held="cleaning"] { stroke-width: 24; stroke-dasharray: 0 12 2.5 3.5 }

.pipe-name { pointer-events: none }
.pipe-name rect { fill: var(--steel) }
.diagram .pipe-name text { font-size: 14px; font-style: italic }

.leak { pointer-events: none }
.leak path { stroke: var(--alarm); stroke-width: 16 }

.leak .drops {
  stroke: color-mix(in srgb, var(--fluid) 45%, #fff);
  stroke-width: 6;
  stroke-dasharray: 6 14;
  stroke-linecap: round;
}

.diagram .vessel .casing { fill: var(--paper); stroke: var(--ink); stroke-width: 2 }
.diagram .vessel .contents { fill: var(--fluid) }
.vessel text { font-weight: 600 }
.vessel[data-role="drain"] text { fill: var(--muted-foreground); font-weight: 400 }
.diagram .vessel.at-risk .casing { stroke: var(--alarm); stroke-width: 5 }
.vessel.at-risk text { fill: var(--alarm) }

.pasteurizer rect { fill: var(--paper); stroke: var(--ink); stroke-width: 2 }
.pasteurizer path { stroke: var(--steel); stroke-width: 2.5; stroke-linecap: round }
.pasteurizer text { fill: var(--muted-foreground) }
.pasteurizer.hot rect { fill: light-dark(#ffe9d6, #43240f) }
.pasteurizer.hot path { stroke: light-dark(#d9600b, #ff9d55) }

svg .valve-body path {
  fill: var(--paper);
  stroke: var(--ink);
  stroke-width: 2;
  stroke-linejoin: round;
  transition: fill 150ms;
}

svg .valve-body.closed path { fill: var(--ink) }
svg .valve-body .gate { stroke-width: 0; stroke-linecap: round }
svg .valve-body.closed .gate { stroke-width: 3.5 }
.valve-body.unchosen circle { fill: var(--highlighter); stroke: var(--ink); stroke-width: 2 }

.valve-body.unchosen text {
  fill: var(--ink);
  font-size: 17px;
  font-weight: 700;
  text-anchor: middle;
}

.diagram .tag { font-size: 16px; font-weight: 600 }
.diagram .tag.beside { text-anchor: start }

.valve { outline: none }
.valve[role="button"] { cursor: pointer }
.valve .ring { fill: transparent; stroke-width: 2.5 }

.valve[data-ring="disputed"] .ring {
  fill: var(--highlighter);
  stroke: var(--ink);
  stroke-dasharray: 5 4;
}

.valve[data-ring="taken"] .ring { fill: var(--paper); stroke: var(--ink) }
.valve[data-ring="passed_over"] .ring { stroke: var(--steel); stroke-dasharray: 5 4 }
.valve[role="button"]:hover .ring { stroke: var(--ink); stroke-dasharray: none }

.valve[role="button"]:focus-visible .ring {
  stroke: var(--ring);
  stroke-width: 5;
  stroke-dasharray: none;
}

.tick circle { fill: var(--ink) }
.tick path { stroke: var(--paper); stroke-width: 2.2; stroke-linecap: round }

@media (prefers-reduced-motion: no-preference) {
  .leak .drops { animation: run-along 700ms linear 20 }
}

@keyframes run-along {
  to { stroke-dashoffset: -20 }
}
