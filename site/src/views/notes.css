.notes { display: grid; gap: 0.8rem; margin: 0; padding: 0; list-style: none; counter-reset: note; }

.notes li { position: relative; margin: 0; padding-inline-start: 2rem; counter-increment: note; }

.notes li::before {
  content: counter(note);
  position: absolute;
  inset: 0.05rem auto auto 0;
  inline-size: 1.35rem;
  border-radius: 50%;
  font: 700 0.78rem / 1.35rem var(--font-sans);
  text-align: center;
  color: var(--paper);
  background: var(--tone);
}

.notes b { margin-inline-end: 0.4rem; color: var(--tone); }
.notes small { display: inline-block; color: var(--muted-foreground); }
.notes p { margin: 0.1rem 0 0; }

.anatomy {
  display: flex;
  flex-wrap: wrap;
  gap: 0.35rem;
  margin: 0;
  padding: 1rem 0 0;
  border-top: 1px dashed var(--rule);
  list-style: none;
}

.anatomy li {
  margin: 0;
  padding: 0.3rem 0.65rem 0.35rem;
  border-radius: 6px;
  font-family: var(--font-letter);
  font-size: 1.05rem;
  background: color-mix(in srgb, var(--ink) 6%, transparent);
}

.anatomy small {
  display: block;
  font: 600 0.65rem / 1.5 var(--font-sans);
  letter-spacing: 0.07em;
  text-transform: uppercase;
  color: var(--muted-foreground);
}
