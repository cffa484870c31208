.bench { display: flex; flex-wrap: wrap; gap: 0.5rem }
.slip { display: flex; align-items: center; gap: 0.5rem }

/* The buttons stay put as the words change, and quick presses don't zoom a phone. */
output { width: 7rem; color: var(--brass); font-variant-numeric: tabular-nums; text-align: center; white-space: nowrap }
button { touch-action: manipulation }

@media (max-width: 640px) {
  .slip { width: 100% }
  button { flex: 1; min-height: 2.5rem }
}
