@import "stet/look";

@palette { color: #e0a63f; gray: warm }

:root {
  --brass: #e0b25a;
  --good: #8fd08a;
  --bad: #f2836f;
  --font-heading: Rockwell, "Roboto Slab", Georgia, "Liberation Serif", serif;
}

body { background: radial-gradient(ellipse at 50% 0, #33231a, #150f0c 70%) top / 100% 50rem no-repeat #150f0c }

/* The width follows the window's height, so that the screens and the shells are in sight together. */
main {
  display: grid;
  grid-template-columns: minmax(0, 1fr);
  gap: 0.75rem;
  max-width: clamp(38rem, (100svh - 24rem) * 3.2, 100rem);
  margin: 0 auto;
  padding: 1rem 1.5rem 3rem;
  background: none;
  outline: none;
}

.masthead { margin: 0; display: flex; flex-wrap: wrap; align-items: baseline; justify-content: space-between; gap: 0 1.5rem }
.masthead h1 { margin: 0; color: var(--brass); font-size: clamp(1.4rem, 3vw, 2.2rem); line-height: 1.2 }
.masthead h1 i { color: var(--foreground); font-size: 0.65em; font-weight: 400 }
.masthead p { margin: 0; color: var(--muted-foreground); font: italic 1.1rem var(--font-heading) }

/* In a corner of the window, a notice could be scrolled over the shells. So it keeps to the screens.
   The list of toasts sets its own position and max-height inline, which only !important can override. */
#screens { anchor-name: --screens }
main:has(#shells) .toasts {
  --toasts-inset: anchor(--screens top) auto auto anchor(--screens left);
  position: absolute !important;
  max-width: anchor-size(--screens width);
  max-height: anchor-size(--screens height) !important;
  overflow: hidden auto;
}

@media (max-width: 640px) {
  main { gap: 0.5rem; padding: 0.5rem 0.75rem 2rem }
  .masthead p { font-size: 0.8rem }
}
