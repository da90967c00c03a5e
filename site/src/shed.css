header { display: flex; align-items: baseline; justify-content: space-between }

/* Larger fields have more beds, so their beds are drawn smaller. */
.beds {
  --block: calc(11.5rem / var(--side));
  display: flex;
  flex-wrap: wrap;
  align-items: center;
  justify-content: center;
  gap: 0.15rem;
}

.place {
  width: auto;
  padding: 0.3rem;
  border: 2px solid transparent;
  border-radius: 12px;
  cursor: grab;
  touch-action: none;
}

.place:hover { background: var(--paper) }
.place[aria-pressed=true] { border-color: var(--primary); background: var(--paper) }
.place.is-planted svg { opacity: 0.22; filter: grayscale(0.7) }

.place svg {
  display: block;
  width: calc(var(--columns) * var(--block));
  height: calc(var(--rows) * var(--block));
  transition: opacity 0.2s;
}

.tools { display: grid; grid-template-columns: 1fr 1fr; gap: 0.4rem }

@media (max-width: 44rem) {
  .panel { gap: 0.3rem; padding: 0.5rem 0.7rem 0.7rem }
  .beds { --block: calc(7.5rem / var(--side)); gap: 0 }
}
