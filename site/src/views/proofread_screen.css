.column { max-inline-size: 58rem; margin-inline: auto; }
p { margin: 0; }

.open-draft { --sentence-size: 1.35rem; display: grid; grid-template-columns: minmax(0, 1fr); gap: 1.25rem; }
.open-draft header p { margin-top: 0.4rem; font-size: 1.05rem; }

/* Each sentence has a row to itself, so that it's plain which one a meaning goes with. */
.line { display: grid; grid-template-columns: minmax(0, 1fr); align-items: center; gap: 0.2rem 1.5rem; padding-block: 0.6rem 0.1rem; border-top: 1px dashed var(--rule); }
.line:last-child { border-bottom: 1px dashed var(--rule); }
.line :global(.meaning) { font: 0.9rem / 1.35 var(--font-sans); }

.checked-draft { --sentence-size: 1.3rem; display: grid; grid-template-columns: minmax(0, 1fr); align-items: start; gap: 1.75rem; }
.findings { display: grid; grid-template-columns: minmax(0, 1fr); gap: 0.6rem; padding-top: 1rem; border-top: 1px dashed var(--rule); }

@media (min-width: 60rem) {
  .line { grid-template-columns: minmax(0, 1fr) 13rem; }
  .line :global(.meaning) { grid-area: 1 / 2; margin-bottom: 0.5rem; }

  .checked-draft { grid-template: auto 1fr / minmax(0, 7fr) minmax(0, 4.4fr); }
  .fair-copy { grid-area: 1 / 2 / 3; }
}
