.title-card {
  position: absolute;
  inset: 0;
  display: grid;
  place-content: center;
  justify-items: center;
  gap: 1.2cqw;
  background: #17100a;
  color: #f1e3c0;
  font-family: var(--font-heading);
  line-height: 1.15;
  outline: 1cqw double #b0946a;
  outline-offset: -5cqw;
}
small { color: inherit; font-size: 2.6cqw; letter-spacing: 0.3em; text-transform: uppercase }
strong { font-size: 8.5cqw }
em { font-size: 3.6cqw }
.count {
  width: 12cqw;
  margin-top: 2cqw;
  border: 0.4cqw solid;
  border-radius: 50%;
  font-size: 7cqw;
  font-variant-numeric: lining-nums;
  line-height: 11.2cqw;
  text-align: center;
}

.comment {
  position: absolute;
  inset: 3cqw 0 auto;
  z-index: 2;
  display: flex;
  align-items: center;
  gap: 1.6cqw;
  width: fit-content;
  max-width: 92%;
  margin: 0 auto;
  padding: 1.2cqw 2.6cqw;
  border-radius: 1cqw;
  background: #17100ae6;
  color: #f6e9c8;
  font: italic max(3.4cqw, 0.85rem) / 1.2 var(--font-heading);
}
.comment :global(svg) { flex: none; width: 1em; height: 1em; color: var(--brass) }
