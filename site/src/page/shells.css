.shells {
  display: flex;
  flex-direction: column;
  align-items: center;
  justify-content: center;
  gap: 0.4rem;
  width: 100%;
  height: auto;
  padding: 0.6rem 1rem;
  border: 1px solid var(--border);
  border-radius: 14px;
  background: radial-gradient(ellipse at 50% 100%, #4a3320, #221812 75%);
  cursor: pointer;
  touch-action: none;
  user-select: none;
  -webkit-user-select: none;
  -webkit-tap-highlight-color: transparent;
}
svg { width: min(100%, 17rem); height: auto; overflow: visible; pointer-events: none }
.hint { font-size: 1rem }
.hint :global(kbd kbd) { border: 0; background: #f1e3c0; box-shadow: 0 2px 0 #8d7453; color: #2e2117; font-size: 1rem; font-weight: 700 }
.touch { display: none }
.slab { fill: #8a7a68 }
.husk { fill: #7d4a24 }
.flesh { fill: #fbf4e4 }
.hollow { fill: #b9a98e }
.fiber, .eyes, .knock { fill: none; stroke-linecap: round }
.fiber { stroke: #a56c3a; stroke-width: 2 }
.eyes { stroke: #33190a; stroke-width: 8 }
.knock { stroke: var(--brass); stroke-width: 3; opacity: 0 }

.shell { translate: 0 -16px }
.struck .shell { animation: lift 0.2s ease-in }
.struck .knock { animation: ring 0.2s }
@keyframes lift {
  from { translate: 0 0; rotate: 0deg }
}
@keyframes ring {
  from { opacity: 1 }
}

@media (hover: none) {
  .keys { display: none }
  .touch { display: inline }
}
@media (max-width: 640px) {
  svg { width: 12rem }
}
@media (max-height: 520px) {
  .shells { flex-direction: row; gap: 1.5rem }
  svg { width: min(11rem, 45%) }
}
