.frame { max-inline-size: 76rem; margin-inline: auto; padding: 1.25rem clamp(0.75rem, 3vw, 2rem) 3rem; }

header { display: flex; flex-wrap: wrap; align-items: center; justify-content: space-between; gap: 0.5rem 2rem; margin-bottom: 1.4rem; }

h1 { display: flex; align-items: center; gap: 0.6rem; margin: 0; font: 700 1.35rem / 1.2 var(--font-letter); }

.logo {
  inline-size: 2rem;
  block-size: 2rem;
  border-radius: 50%;
  font-size: 2.6rem;
  line-height: 0.16;
  text-align: center;
  color: var(--paper);
  background: var(--pen);
}

header :global([role="tab"]) { font-size: 1rem; }

.count { padding: 0.05rem 0.45rem; border-radius: 1rem; font-size: 0.8rem; font-weight: 700; color: var(--paper); background: var(--plum); }

@media (max-width: 44rem) {
  header :global([role="tablist"]) { flex: 1 1 100%; justify-content: space-between; gap: 0; }
}

/* Five labels don't fit across a phone, so those with two words may take two lines. */
@media (max-width: 28rem) {
  header :global([role="tablist"]) { gap: 0.6rem; }
  header :global([role="tab"]) { flex: 0 1 auto; block-size: auto; min-block-size: 2.75rem; font-size: 0.9rem; line-height: 1.15; white-space: normal; }
}
