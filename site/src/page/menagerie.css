section { margin-top: 2rem; padding-top: 1.25rem; border-top: 1px solid var(--border) }
h2 { margin: 0; color: var(--brass); font: 700 1.5rem var(--font-heading) }
p { margin: 0.2rem 0 0; color: var(--muted-foreground) }

ul {
  display: grid;
  grid-template-columns: repeat(auto-fill, minmax(clamp(9.5rem, 14.5%, 16rem), 1fr));
  gap: 1.25rem 1rem;
  margin: 1rem 0 0;
  padding: 0;
  list-style: none;
}
li { margin: 0 }
svg { display: block; width: 100%; height: auto }
h3 { margin: 0.45rem 0; color: var(--muted-foreground); font: italic 1rem/1.2 var(--font-heading) }
.rhythm { margin-bottom: 0.4rem; fill: var(--brass) }
.portrait { border-radius: 10px; background: #2c231c }
li:not(.found) .portrait > :global(g) { filter: brightness(0); opacity: 0.6 }
.found .portrait { background: linear-gradient(#d5eaf5 76%, #93c783 76%) }
.found h3 { color: var(--foreground); font-style: normal; font-weight: 700 }

.finds {
  position: absolute;
  top: 2cqw;
  left: 2cqw;
  padding: 0.25em 0.7em;
  border-radius: 1em;
  background: #33426a;
  color: #f6e9c8;
  font-size: max(2.2cqw, 0.68rem);
  text-decoration: none;
  animation: find 1.6s ease-in;
}
.finds:hover { text-decoration: underline }
@keyframes find {
  from { background: var(--brass); color: #17100a }
}
