.page { max-width: 90rem; margin: 0 auto; padding: 0 1.5rem 1rem }

header { display: flex; align-items: center; gap: 0.5rem; height: 3.75rem }
h1 { display: flex; align-items: center; gap: 0.6rem; margin: 0 auto 0 0; font-size: 1.4rem }
h1 img { width: 1.9rem }

/* The field is as large as it can be while the years below it stay on the screen. */
main {
  display: grid;
  grid-template-columns: minmax(16rem, 22rem) clamp(22rem, min(100vh - 12rem, 46vw), 44rem) minmax(16rem, 22rem);
  justify-content: center;
  align-items: start;
  gap: 1.5rem;
}

.left, .middle, .right { display: grid; grid-template-columns: minmax(0, 1fr); gap: 0.75rem }

.intro { display: grid; gap: 0.2rem }
.intro h2 { font-size: 2rem; line-height: 1.1 }
.intro .note { color: var(--faint-ink); font-size: 0.92rem }

.intro .label {
  color: var(--primary-text);
  font-size: 0.75rem;
  font-weight: 700;
  letter-spacing: 0.08em;
  text-transform: uppercase;
}

.field { margin: 0; padding: 0; border-radius: 20px }
.seasons { display: grid; grid-template-columns: 1fr auto; align-items: center; gap: 0.75rem }
.shed-place { display: grid; gap: 0.4rem }

/* An open history stays on the screen, even if its place is further down. */
.history-place.is-open {
  position: sticky;
  bottom: 0.5rem;
  z-index: 2;
  border-radius: 14px;
  box-shadow: 0 2px 18px #0004;
}

/* On a tablet, the panels share one column beside the field. Each has its own place in main, since
   an open history can rise no higher than the top of its parent. */
@media (max-width: 66rem) {
  main {
    grid-template: "intro intro" "middle shed" "middle rules" "middle report" "middle history" 1fr
      / minmax(0, 36rem) minmax(17rem, 22rem);
    gap: 0.75rem 1rem;
  }

  .left, .right { display: contents }
  .intro { grid-area: intro }
  .shed-place { grid-area: shed }
  .middle { grid-area: middle; position: sticky; top: 0.5rem }
  .rules-place { grid-area: rules }
  .report-place { grid-area: report }
  .history-place { grid-area: history }
  .seasons { grid-template-columns: 1fr }
}

/* On a phone there's one column, with the shed right under the field. */
@media (max-width: 44rem) {
  .page { padding-inline: 0.75rem }
  header { height: 3rem; gap: 0 }
  h1 { gap: 0.4rem; font-size: 1.1rem }
  h1 img { width: 1.5rem }

  main {
    grid-template: "intro" "field" "shed" "seasons" "report" "rules" "history" / minmax(0, 30rem);
    gap: 0.6rem;
  }

  .middle { display: contents }
  .intro h2 { font-size: 1.5rem }
  .intro .note { font-size: 0.85rem; line-height: 1.3 }
  .field { grid-area: field }
  .seasons { grid-area: seasons }
}
