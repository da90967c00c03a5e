.thumbnail {
  width: var(--thumbnail-size, 3.9rem);
  max-width: 100%;
  height: auto;
  border-radius: 8%;
  background: var(--soil);
}

.furrow { stroke: #4a3220; stroke-width: 4 }
.wet { fill: var(--deep-water); stroke: #cdeeff; stroke-width: 6 }
