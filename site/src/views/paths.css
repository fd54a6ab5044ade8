polyline {
  fill: none;
  stroke: oklch(var(--path-lightness, 68%) 0.15 calc(var(--hue) * 1deg));
  stroke-width: var(--path-width, 2);
  stroke-linecap: round;
  stroke-linejoin: round;
}
