.results { gap: 0.5rem; margin-top: 1.75rem; }
.results :global(:is(div, table, tr, th, td)) { background: var(--paper); }
