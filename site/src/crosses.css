.cross circle { fill: #3a1410; fill-opacity: 0.85 }
.cross path { stroke: #ff9c8f; stroke-width: 2.2; stroke-linecap: round }

ul { display: grid; gap: 0.15rem; list-style: none }
li { margin: 0; font-size: 0.85rem; line-height: 1.25 }
strong { color: var(--trouble) }
