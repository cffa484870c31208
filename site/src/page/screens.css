.screens { display: grid; grid-template-columns: 1fr 1fr; gap: 0.5rem 1rem }
figure { margin: 0; min-width: 0 }

.screen {
  position: relative;
  overflow: hidden;
  aspect-ratio: 840 / 525;
  margin-inline: auto;
  border-radius: 14px;
  container-type: inline-size;
  user-select: none;
}
.screen > :global(svg) { display: block; width: 100%; height: 100% }

/* Silent films were dyed to suit the hour. */
[data-scene="gulch"] > :global(svg) { filter: hue-rotate(-22deg) saturate(1.25) }
[data-scene="express"] > :global(svg) { filter: hue-rotate(175deg) brightness(0.85) contrast(1.1) }

/* An old print is dark at the corners, and has a scratch or two that wander. */
.film::after, .film::before { content: ""; position: absolute; inset: 0; pointer-events: none; z-index: 1 }
.film::after { background: radial-gradient(ellipse, transparent 55%, #1c0f0499 100%) }
.film::before {
  background:
    linear-gradient(#fff3, #fff1) 23% 0 / 1px 100% no-repeat,
    linear-gradient(#0001, #0003) 71% 0 / 1px 100% no-repeat;
  animation: scratches 3.1s steps(1) infinite;
}
@keyframes scratches {
  15% { translate: 1% 0 }
  22% { translate: 41% 0 }
  40% { translate: 40% 0 }
  47% { translate: -80% 0 }
  70% { translate: -13% 0 }
  84% { translate: -12% 0 }
}
@media (prefers-reduced-motion: reduce) {
  .film::before { animation: none }
}

figcaption { display: grid; align-items: center; margin: 0.35rem 0 0; container-type: inline-size; line-height: 1.2; text-align: center; text-wrap: balance }
figcaption > div { grid-area: 1 / 1 }
figcaption small { margin-inline-end: 0.35rem; color: var(--muted-foreground); font-size: 0.72rem; letter-spacing: 0.1em; text-transform: uppercase }
figcaption b { color: var(--foreground); font: 700 1.15rem/1.2 var(--font-heading) }
.spacer { visibility: hidden }

/* These keep a caption to two lines. */
@container (max-width: 22rem) {
  figcaption small { font-size: 0.62rem; letter-spacing: 0.04em }
  figcaption b { font-size: 0.95rem }
}
@media (max-width: 600px) and (orientation: landscape) {
  figure + figure small { display: none }
}

/* The pictures get the height that's left by the captions, the strip, the shells and the gaps between.
   Those were measured at their tallest, and test/layout.mjs checks that it all still fits.

   Side by side, they take up to 215px, or just under 13.5rem. A picture is 840 by 525, so its width
   is 1.6 times the height that's left. */
@media (max-height: 520px) {
  .screen { max-width: calc((100svh - 13.5rem) * 1.6) }
}

/* Stacked, there's a second row of captions and the shells may be taller, so they take up to 271px, or
   just under 17rem. Each picture gets half of what's left, which makes its width 0.8 times that. */
@media (max-width: 640px) and (orientation: portrait) {
  .screens { grid-template-columns: 100%; gap: 0.3rem }
  .screen { max-width: min(38svh, (100svh - 17rem) * 0.8) }
  figcaption { margin-top: 0.1rem }
}
