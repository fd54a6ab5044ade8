.floor { display: block; width: 100%; user-select: none; --path-lightness: 72% }

.boards { fill: rgb(255 220 190 / 0.05) }

.spot { --loop: oklch(76% 0.15 calc(var(--hue) * 1deg)); color: var(--on-stage) }
.spot > rect { fill: color-mix(in srgb, var(--loop) 20%, transparent) }
.spot > circle { fill: var(--loop) }
.spot.waiting > rect { fill: none; stroke: var(--loop); stroke-width: 1.5; stroke-dasharray: 5 5 }

.token { fill: var(--role) }
.token.leader { --role: var(--leader) }
.token.follower { --role: var(--follower) }
.token :is(rect, circle) { stroke: var(--role); stroke-width: 2 }
.token.waiting { fill: var(--stage) }
.token.spotlit :is(rect, circle) { stroke: white; stroke-width: 4; filter: drop-shadow(0 0 8px white) }
.token.dimmed { opacity: 0.45 }

.has-spotlight :global(.paths) { opacity: 0.3 }
.trail { fill: none; stroke: white; stroke-width: 3.5; stroke-linecap: round; stroke-linejoin: round }

text {
  fill: var(--on-dancer);
  font-size: 15px;
  font-weight: 700;
  text-anchor: middle;
  dominant-baseline: central;
}

.waiting text { fill: var(--role) }

/* Forced colors take the dark stage away and leave a drawing as it is, so it has to suit any theme. */
@media (forced-colors: active) {
  .floor { --path-lightness: 58% }
  .spot { color: CanvasText }
  .spot.waiting > rect, .trail, .token.spotlit :is(rect, circle) { stroke: CanvasText }
  .token.dimmed { --role: GrayText; opacity: 1; fill: Canvas }
  .dimmed text { fill: CanvasText }
}

@media (prefers-reduced-motion: no-preference) {
  .glides .token { transition: transform 0.9s ease-in-out }

  /* If the token's own fill faded, Chromium would hold back its tag's until that was over. */
  .glides .token > * { transition: transform 0.9s ease-in-out, fill 0.3s 0.5s }
}
