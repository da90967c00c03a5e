header { display: flex; align-items: center; gap: 0.3rem; margin: -0.2rem -0.3rem -0.3rem 0 }
header h2 { flex: 1 }

.steps { display: flex; justify-content: space-between; margin: 0; padding: 0; list-style: none }

li {
  position: relative;
  display: grid;
  flex: 1;
  justify-items: center;
  gap: 0.15rem;
  margin: 0;
  color: var(--faint-ink);
  font-size: 0.75rem;
  line-height: 1.2;
}

.is-now { color: var(--foreground); font-weight: 700 }
.is-again .tile { opacity: 0.55 }

.tile {
  --icon-size: 2.3rem;
  position: relative;
  display: flex;
  width: var(--icon-size);
  height: var(--icon-size);
  border-radius: 23%;
  background: var(--soil);
}

.has-failed .tile { outline: 2px solid var(--trouble); outline-offset: 1px }
.wet { --icon-size: 1.15rem; position: absolute; right: -0.35rem; bottom: -0.2rem; display: flex }

.arrow { position: absolute; top: 50%; left: 0; display: flex; translate: -50% -50%; font-size: 0.85rem }
.arrow.is-bad { color: var(--trouble) }

.trouble { margin: -0.15rem 0; font-size: 0.82rem; line-height: 1.3 }
.trouble strong { color: var(--trouble) }
