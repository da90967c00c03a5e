.page { max-width: 90rem; margin: 0 auto; padding: 0 1.5rem 1rem }

header { display: flex; align-items: center; gap: 0.5rem; height: 3.75rem }
h1 { display: flex; align-items: center; gap: 0.6rem; margin: 0 auto 0 0; font-size: 1.4rem }
h1 img { width: 1.9rem }

/* The field is as large as it can be while the years below it stay on the screen. */
main {
  /* In every layout, this leaves seven patches of 24px between the rails, or more with large text. */
  --least-field: max(216px, min(13.5rem, 100vw - 1.5rem));
  --field-size: max(var(--least-field), clamp(22rem, min(100vh - 12rem, 46vw), 44rem));
  display: grid;
  grid-template-columns: minmax(16rem, 22rem) var(--field-size) minmax(16rem, 22rem);
  justify-content: center;
  align-items: start;
  gap: 1.5rem;
}

.left, .middle, .right { display: grid; grid-template-columns: minmax(0, 1fr); gap: 0.75rem }

.intro { display: grid; gap: 0.2rem }
.intro h2 { font-size: 2rem; line-height: 1.1 }
.intro .note { color: var(--faint-ink); font-size: 0.92rem }

.intro .label {
  color: var(--primary-text);
  font-size: 0.75rem;
  font-weight: 700;
  letter-spacing: 0.08em;
  text-transform: uppercase;
}

.field { container-type: inline-size; margin: 0; padding: 0; border-radius: 20px }
.seasons { display: grid; grid-template-columns: 1fr auto; align-items: center; gap: 0.75rem }
.shed-place { display: grid; gap: 0.4rem }

.findings { display: contents }

/* An open history stays on the screen, even if its place is further down. */
.history-place.is-open {
  position: sticky;
  bottom: 0.5rem;
  z-index: 2;
  border-radius: 14px;
  box-shadow: 0 2px 18px #0004;
}

/* The side columns scroll by themselves, so no hint or mistake changes the page's height, which
   could move the field. */
@media screen and (width > 66rem) {
  .left, .right { position: sticky; top: 0.5rem; max-height: calc(100dvh - 4.75rem); overflow-y: auto }
  .left { margin-inline: -4px; padding: 0 4px 4px }
  .right { border-radius: 14px }
  .right:has(.is-open) { scroll-padding-bottom: 15rem }
  .history-place.is-open { bottom: 0 }
}

/* On a tablet or a sideways phone, the panels share one column beside the field. Each has its own
   place in main, since an open history can rise no higher than the top of its parent. */
@media (max-width: 66rem) {
  main {
    grid-template: "intro intro" "middle shed" "middle rules" "middle report" "middle history" 1fr
      / minmax(var(--least-field), min(36rem, 100svh - 1rem)) minmax(17rem, 22rem);
    justify-content: safe center;
    gap: 0.75rem 1rem;
  }

  .left, .right { display: contents }
  .intro { grid-area: intro }
  .shed-place { grid-area: shed }
  .middle { grid-area: middle; position: sticky; top: 0.5rem }
  .rules-place { grid-area: rules }
  .report-place { grid-area: report; display: grid; grid-template: minmax(0, 1fr) / minmax(0, 1fr); max-height: 17rem }
  .history-place { grid-area: history }
  .seasons { grid-template-columns: 1fr }

  /* This keeps room for the report, or else the page would scroll back as it shrank. */
  main::after { content: ""; grid-area: report / report / history; height: 30rem; pointer-events: none }

  /* While a mistake is chosen, the report and any history stay on the screen, clear of the field. */
  .has-choice {
    position: fixed;
    inset: auto 1.5rem 0.25rem auto;
    z-index: 2;
    display: flex;
    flex-direction: column;
    gap: 0.25rem;
    width: clamp(17rem, 50vw - 2rem, 22rem);
    max-height: min(28rem, 100dvh - 0.5rem);
    border-radius: 14px;
    background: var(--paper);
    box-shadow: 0 2px 18px #0004;
  }

  .has-choice .report-place { flex-shrink: 100; min-height: 6rem; max-height: none }
  .has-choice .history-place { position: static; overflow-y: auto; box-shadow: none }
  .has-choice .history-place:not(.is-open) { display: none }
}

/* On an upright phone there's one column, with the shed right under the field. */
@media (max-width: 33rem), (max-width: 44rem) and (height > 28rem) {
  .page { padding-inline: 0.75rem }
  header { height: 3rem; gap: 0 }
  h1 { gap: 0.4rem; font-size: 1.1rem }
  h1 img { width: 1.5rem }

  main {
    --field-size: max(var(--least-field), min(30rem, 100vw - 1.5rem, 100svh - 8rem));
    grid-template: "intro" "field" "shed" "seasons" "report" "rules" "history"
      / minmax(var(--least-field), 30rem);
    gap: 0.6rem;
  }

  main::after { content: none }

  .middle { display: contents }
  .intro h2 { font-size: 1.5rem }
  .intro .note { font-size: 0.85rem; line-height: 1.3 }
  .field { grid-area: field; justify-self: center; width: 100%; max-width: var(--field-size) }
  .seasons { grid-area: seasons }
  .report-place { max-height: none }

  .has-choice {
    inset-inline: 0.25rem;
    width: auto;
    max-height: clamp(7.25rem, 100dvh - var(--field-size) - 0.75rem, 26rem);
  }

  /* What's under the report can still be scrolled to, and comes clear of it with the focus. */
  .page:has(.has-choice) { padding-bottom: 26rem }
  .page:has(.has-choice) :is(.shed-place, .seasons) :global(button) { scroll-margin-bottom: 26rem }
}

/* On a sideways phone, the field is as large as it can be while all of it fits on the screen. */
@media (33rem < width <= 66rem) and (max-height: 28rem) {
  main {
    --field-size: max(var(--least-field), min(100svh - 1rem, 100vw - 21rem));
    grid-template-columns: var(--field-size) minmax(17rem, 22rem);
  }

  .seasons { --thumbnail-size: 2.4rem }

  .has-choice {
    right: max(1.5rem, (100vw - var(--field-size) - 23rem) / 2);
    width: min(22rem, 100vw - var(--field-size) - 4rem);
  }
}

/* A field that's taller than the window has to scroll with the page. */
@media (height < 14.5rem) {
  .middle { position: static }
}
