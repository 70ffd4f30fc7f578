.bar { display: flex; align-items: center; gap: 1rem; }
.bar p { margin: 0; }
.bar button { flex: none; min-block-size: 2.75rem; padding-inline: 1.3rem; font-size: 1rem; }
.bar .end { margin-inline-start: auto; }

.result {
  display: flex;
  align-items: center;
  gap: 0.45rem;
  font: 700 1.25rem / 1.2 var(--font-letter);
  color: var(--tone);
}

@media (max-width: 30rem) {
  .bar { gap: 0.75rem; }
  .bar button { padding-inline: 0.9rem; }
  .result { font-size: 1.05rem; }
}
