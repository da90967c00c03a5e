/* Only its width shapes the fence. The rails and their writing shrink to leave room for the soil. */
.fence {
  --rail: min(clamp(1.2rem, 4.5vw, 1.6rem), 11cqi);
  display: grid;
  grid-template: ". letters ." var(--rail) "numbers soil ." auto ". caption ." var(--rail)
    / var(--rail) minmax(0, 1fr) var(--rail);
  border-radius: 20px;
  background: linear-gradient(160deg, #587f3c, #3c6230);
  box-shadow: inset 0 0 0 2px #ffffff22, 0 10px 24px -10px #2a1d0a99;
  color: #f3f8e4;
  font-size: min(0.8rem, 6cqi);
  line-height: 1;
  font-weight: 600;
  user-select: none;
  scroll-margin: 0.25rem;
}

.letters, .numbers { display: grid; place-items: center; contain: size }
.letters { grid-area: letters; grid-auto-flow: column; grid-auto-columns: minmax(0, 1fr) }
.numbers { grid-area: numbers; grid-auto-rows: minmax(0, 1fr) }

.caption { grid-area: caption; place-self: center; margin: 2px 0 0; font-size: min(1em, 5cqi); white-space: nowrap }

#soil {
  grid-area: soil;
  position: relative;
  border-radius: 8px;
  background: #4a3220;
  box-shadow: 0 0 0 2px #4a3220;
}

svg { display: block; width: 100%; overflow: visible }

/* An arrow in each corner of the fence shows which way the plan turns. */
.corner { fill: none; stroke: #d6e8b5; stroke-width: 1.6; stroke-linecap: round; stroke-linejoin: round }
.corner-0 { grid-area: 1 / 1 }
.corner-1 { grid-area: 1 / 3; rotate: 90deg }
.corner-2 { grid-area: 3 / 3; rotate: 180deg }
.corner-3 { grid-area: 3 / 1; rotate: 270deg }

.earth { fill: var(--soil) }
.furrows { stroke: var(--furrow); stroke-width: 4; stroke-linecap: round }

.plan { transform-origin: center; rotate: var(--turn) }
.upright { rotate: calc(-1 * var(--turn)) }

.is-leaving { opacity: 0.5 }

.is-seedling .plant { scale: 0.4 }

.blight { fill: #4d4238; opacity: 0 }
.is-lost .blight { opacity: 0.85 }
.is-lost .plant { --edge: #b3a38c; --pale: #6e6151; --bed: #4d4238; --leaf: #8d8069; rotate: 55deg; scale: 0.8 }

@media (prefers-reduced-motion: no-preference) {
  .plan, .upright { transition: rotate 0.9s ease-in-out }
  .blight { transition: opacity 0.6s }
  .plant { transition: scale 0.6s cubic-bezier(0.3, 1.6, 0.5, 1) var(--delay), rotate 0.6s }
  .plan.is-turning { animation: lift 0.9s ease-in-out }
  .bed { animation: settle 0.2s ease-out; transform-box: fill-box; transform-origin: center }
}

/* The plan shrinks as it turns, so that its corners clear the fence. */
@keyframes lift { 40%, 60% { scale: 0.74 } }
@keyframes settle { from { scale: 1.06; opacity: 0.6 } }

.puddle {
  fill: var(--water);
  fill-opacity: 0;
  stroke: #cdeeff;
  stroke-width: 1.2;
  stroke-dasharray: 2 3;
  transition: fill-opacity 0.6s;
}

.is-wet .puddle { fill-opacity: 0.9; stroke-dasharray: none }
