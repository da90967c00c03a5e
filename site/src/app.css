.page { max-width: 90rem; margin: 0 auto; padding: 0 1.5rem 1rem }

header { display: flex; align-items: center; gap: 0.5rem; height: 3.75rem }
h1 { display: flex; align-items: center; gap: 0.6rem; margin-right: auto; font-size: 1.4rem }
h1 img { width: 1.9rem }

/* The field is as large as it can be while the years below it stay on the screen. */
main {
  display: grid;
  grid-template-columns: minmax(16rem, 22rem) clamp(22rem, min(100vh - 15rem, 44vw), 44rem) minmax(16rem, 22rem);
  justify-content: center;
  align-items: start;
  gap: 1.5rem;
}

.left, .middle, .right { display: grid; grid-template-columns: minmax(0, 1fr); gap: 0.75rem }

.intro { display: grid; gap: 0.2rem }
.intro h2 { font-size: 2rem; line-height: 1.1 }
.intro .note { color: var(--faint-ink); font-size: 0.92rem }

.intro .label {
  color: var(--primary-text);
  font-size: 0.75rem;
  font-weight: 700;
  letter-spacing: 0.08em;
  text-transform: uppercase;
}

.field { margin: 0; padding: 0; border-radius: 20px }
.seasons { display: grid; grid-template-columns: 1fr auto; align-items: center; gap: 0.75rem }
