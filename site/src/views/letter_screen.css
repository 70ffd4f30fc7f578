.letter-screen { display: grid; align-items: start; gap: 1.75rem; }

@media (min-width: 60rem) {
  .letter-screen { grid-template-columns: minmax(0, 7fr) minmax(0, 4.4fr); }
}

.more { margin: -0.4rem 0 0; }
.summary { margin: 0; font-size: 1.1rem; }

.topics { display: grid; grid-template-columns: repeat(3, 1fr); gap: 0.75rem; }
.topics button { display: grid; justify-items: center; gap: 0.4rem; padding: 1rem 0.25rem; font-weight: 600; }
.topics :global(svg) { inline-size: 1.7rem; block-size: 1.7rem; color: var(--pen); }
