.rim { fill: none; stroke: #fdfaf1; stroke-width: 9; stroke-linejoin: round }
.puff { fill: #fdfaf1 }
.prompt { fill: #4a6085; font: italic 42px var(--font-heading); text-anchor: middle }
.stalk, .band, .feature { fill: none; stroke-linecap: round }
.stalk { stroke: #5f9c55; stroke-width: 3 }
.band { stroke: var(--brass); stroke-width: 6 }
.earphone { fill: var(--brass) }
.feature { stroke: #3a2418; stroke-width: 3.5 }

.poof {
  fill: #fff;
  opacity: 0;
  transform-origin: 466px 300px;
  animation: poof 0.35s ease-out;
}
@keyframes poof {
  from { opacity: 0.85; scale: 0.8 }
  to { opacity: 0; scale: 1.25 }
}
@media (prefers-reduced-motion: reduce) {
  .poof { animation: none }
}
