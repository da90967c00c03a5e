.years {
  display: grid;
  grid-template-columns: repeat(4, 1fr);
  gap: 0.4rem;
  overflow: visible;
  border: 0;
  box-shadow: none;
}

.years :global([role=tab]) {
  position: relative;
  display: grid;
  justify-items: center;
  gap: 0.2rem;
  height: auto;
  padding: 0.45rem 0.3rem 0.25rem;
  border: 2px solid transparent;
  border-radius: 12px;
  box-shadow: none;
}

.years :global([role=tab][aria-selected=true]) {
  border-color: var(--primary);
  background: var(--sheet);
}

.thumbnail { width: 3.9rem; max-width: 100%; height: auto; border-radius: 5px; background: var(--soil) }
.wet { fill: var(--deep-water); stroke: #cdeeff; stroke-width: 6 }
.year-name { font-size: 0.8rem; font-weight: 600 }
