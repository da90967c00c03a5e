.harvest-home { width: 26rem; background: var(--sheet); text-align: center }
h2 { margin: 0.8rem 0 0.4rem; font-size: 2rem }
.harvest-home p { margin-top: 0.5rem }

.wheel { --thumbnail-size: 7rem; display: flex; width: 7rem; margin: 1.2rem auto 1.6rem }

@media (prefers-reduced-motion: no-preference) {
  .wheel { animation: turn-for-ever 7s ease-in-out infinite }
}

@keyframes turn-for-ever {
  0%, 12% { rotate: 0deg }
  25%, 37% { rotate: 90deg }
  50%, 62% { rotate: 180deg }
  75%, 87% { rotate: 270deg }
  100% { rotate: 360deg }
}

.baskets { --icon-size: 2.6rem; display: flex; margin: 1.1rem 0; padding: 0; list-style: none }
.baskets li { display: grid; flex: 1; justify-items: center; margin: 0; font-size: 0.85rem; line-height: 1.25 }
.baskets strong { font-family: var(--font-heading); font-size: 1.4rem }

.unaided { margin-bottom: 1rem; color: light-dark(#805a00, #f2c130); font-weight: 600 }
.choices { display: grid; grid-template-columns: 1fr 1fr; gap: 0.5rem }
