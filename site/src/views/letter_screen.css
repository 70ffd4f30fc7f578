.letter-screen { display: grid; align-items: start; gap: 1.75rem; }

@media (min-width: 60rem) {
  .letter-screen { grid-template-columns: minmax(0, 7fr) minmax(0, 4.4fr); }
}

.more { margin: -0.4rem 0 0; }
.summary { margin: 0; font-size: 1.1rem; }
