.screening { display: grid; grid-template-columns: minmax(19rem, 1fr) 2fr; align-items: start; gap: 1rem 2rem }
section { display: grid; gap: 0.7rem }
small { color: var(--muted-foreground) }
h2 { margin: 0; color: var(--brass); font-size: 1.05rem }

.result { display: flex; align-items: center; gap: 0.9rem }
.result strong { font: 700 3.2rem/1 var(--font-heading) }
.result q { font: italic 1.35rem/1.2 var(--font-heading) }
.result p { margin: 0; color: var(--muted-foreground) }
#advice { display: flex; gap: 0.6rem; margin: 0; font: italic 1.05rem/1.3 var(--font-heading) }
#advice :global(svg) { flex: none; margin-top: 0.2rem; color: var(--brass) }

ol { display: grid; grid-template-columns: repeat(auto-fill, minmax(min(100%, 22rem), 1fr)); gap: 0.3rem; margin: 0; padding: 0; list-style: none }
li { display: flex; align-items: center; margin: 0; border-radius: 8px; background: #ffffff0a }
.punch { margin-inline: 0.3rem 0.5rem }
.note {
  display: flex;
  align-items: flex-start;
  justify-content: flex-start;
  gap: 0.6rem;
  flex: 1;
  min-width: 0;
  height: 100%;
  padding: 0.4rem 0.6rem;
  border: 1px solid transparent;
  border-radius: 8px;
  background: none;
  text-align: start;
  white-space: normal;
}
.note:hover { background: #ffffff0c }
.note.current { border-color: var(--brass) }
.note :global(svg) { flex: none; margin-top: 0.2rem; color: var(--bad) }
.note.praise :global(svg) { color: var(--good) }
.words { display: block; font: 1.05rem/1.3 var(--font-heading) }

@media (max-width: 760px) {
  .screening { grid-template-columns: minmax(0, 1fr) }
}
