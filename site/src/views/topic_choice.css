.topics { display: grid; grid-template-columns: repeat(3, 1fr); gap: 0.75rem; }
.topics button { display: grid; align-content: start; justify-items: center; gap: 0.4rem; padding: 1rem 0.25rem; font-weight: 600; text-align: center; }
.topics :global(svg) { inline-size: 1.7rem; block-size: 1.7rem; color: var(--pen); }
