.help { width: 50rem; max-width: calc(100vw - 1.5rem); background: var(--sheet) }
h2 { font-size: 1.6rem; outline: none }
h3 { margin: 0 0 0.2rem; font-size: 1.1rem }

.parts { display: flex; flex-wrap: wrap; gap: 1.2rem 2rem }
.parts > * { flex: 1 15rem; font-size: 0.88rem }
.parts > .words { flex: 3 22rem; display: grid; gap: 0.7rem; font-size: 0.95rem }

.example { --thumbnail-size: 4rem; display: flex; align-items: start; margin: 0.3rem 0; padding: 0; list-style: none }
.example li { display: grid; flex: 1; justify-items: center; gap: 0.3rem; margin: 0; font-size: 0.78rem; text-align: center }

.ringed { position: relative; display: flex }

.ringed::after {
  content: "";
  position: absolute;
  inset: 0 75% 75% 0;
  border-radius: 4px;
  box-shadow: 0 0 0 2px white, 0 0 0 4px #241a0e;
}
