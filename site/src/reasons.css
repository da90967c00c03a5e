ul { display: grid; gap: 0.15rem; list-style: none }
li { margin: 0; font-size: 0.85rem; line-height: 1.25 }
strong { color: var(--trouble) }
