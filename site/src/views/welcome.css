.welcome {
  display: grid;
  align-content: center;
  gap: 2rem;
  max-inline-size: 52rem;
  min-block-size: 100dvh;
  margin-inline: auto;
  padding: 2rem 1rem;
  text-align: center;
}

h1 { margin: 0; font: 700 clamp(2.2rem, 6vw, 3.6rem) / 1.05 var(--font-letter); letter-spacing: -0.02em; }
hgroup p { max-inline-size: 36rem; margin: 1rem auto 0; font-size: 1.15rem; }

.demonstration { gap: 0; padding-block: 0.5rem; rotate: -0.6deg; }
.demonstration > div { padding-block: 1.25rem; }
.demonstration > div + div { border-top: 1px dashed var(--rule); }

.sample { margin: 0; font: clamp(1.3rem, 3vw, 1.75rem) / 1.35 var(--font-letter); }
.reading { margin: 0.3rem 0 0; color: var(--muted-foreground); }

mark {
  padding-inline: 0.12em;
  border-radius: 0.2em;
  font-weight: 700;
  color: var(--red-pencil);
  background: color-mix(in srgb, var(--red-pencil) 14%, transparent);
}

section { display: grid; gap: 0.9rem; inline-size: min(38rem, 100%); margin-inline: auto; }
section h2 { margin: 0; font: 700 1.3rem / 1.3 var(--font-letter); }
section p { margin: 0; }
