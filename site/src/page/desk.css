/* A short window makes the screens narrow, so the desk may be wider than they are. */
.desk {
  display: grid;
  grid-template: "before shells after" minmax(9.5rem, auto) / 1fr 1.4fr 1fr;
  justify-self: center;
  width: max(100%, min(56rem, 100vw - 4rem));
  gap: 1rem 1.5rem;
  margin-top: 0.5rem;
}
.desk > :global(.shells) { grid-area: shells }
.before { grid-area: before }
.after { grid-area: after }
section { display: flex; flex-direction: column; align-items: flex-start; gap: 0.55rem }
h2 { margin: 0; color: var(--brass); font-size: 1.05rem }
p { margin: 0; color: var(--muted-foreground) }
progress { width: 100% }
.scene-row { display: flex; flex-wrap: wrap; align-items: center; justify-content: flex-end; gap: 0.2rem 0.7rem; width: 100% }
.scene { flex: auto; justify-content: flex-start }
/* Where room is short, it takes two lines before it drops below its scene. */
.last-take { flex: 100 min-content; max-width: max-content; line-height: 1.2; white-space: normal }
.best { margin-inline-start: auto; font-weight: 400 }
.on-air { color: var(--bad) }
.on-air::before { content: "● " / "" }

@media (max-width: 860px), (max-height: 520px) {
  .desk { grid-template: "shells shells" "before after" / 1fr 1fr; width: 100% }
}
@media (max-width: 640px) {
  .desk { grid-template: "shells" "before" "after" / 1fr }
}
