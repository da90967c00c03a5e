.years {
  display: grid;
  grid-template-columns: repeat(4, 1fr);
  gap: 0.4rem;
  overflow: visible;
  border: 0;
  box-shadow: none;
}

.years :global([role=tab]) {
  position: relative;
  display: grid;
  grid-template-columns: 1fr;
  justify-items: center;
  gap: 0.2rem;
  height: auto;
  padding: 0.45rem 0.3rem 0.25rem;
  border: 2px solid transparent;
  border-radius: 12px;
  box-shadow: none;
}

.years :global([role=tab][aria-selected=true]) {
  border-color: var(--primary);
  background: var(--sheet);
}

.year-name { font-size: 0.8rem; font-weight: 600 }

.outcome {
  position: absolute;
  top: 0.1rem;
  left: calc(50% + 1rem);
  display: grid;
  place-items: center;
  min-width: 1.35rem;
  height: 1.35rem;
  border-radius: 1rem;
  background: #3c7a2c;
  box-shadow: 0 0 0 2px var(--sheet);
  color: white;
  font-size: 0.75rem;
  font-weight: 700;
}

.outcome.is-bad { background: #c0281e }

.play { min-width: 10.5rem; min-height: 3.2rem; border-radius: 14px; font-weight: 600 }
