.transport { display: flex; align-items: center; gap: 0.8rem }
button { flex: none; width: 6.2rem }
input { flex: 1; min-width: 0 }
span { font-variant-numeric: tabular-nums; white-space: nowrap }
