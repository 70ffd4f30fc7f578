@import "stet/look";

@palette { color: #27498f; gray: warm }

:root {
  --font-letter: "Iowan Old Style", Charter, Georgia, "Liberation Serif", serif;
  --font-size: 16px;

  --desk: light-dark(#f1ebdf, #191b21);
  --paper: light-dark(#fffdf8, #252830);
  --rule: light-dark(#d9d0bd, #444855);
  --ink: light-dark(#20242e, #ece8df);
  --pen: light-dark(#27498f, #9db9f5);
  --pen-wash: color-mix(in srgb, var(--pen) 14%, transparent);
  --tray: light-dark(#efe8d8, #343845);
  --tray-edge: light-dark(#b3a88e, #737a8c);
  --red-pencil: light-dark(#b92f26, #ff968c);
  --green-pencil: light-dark(#21703f, #7fd3a0);
  --plum: light-dark(#7a3589, #dcaaf0);
  --ochre: light-dark(#8a5a00, #e8c070);
  --sticky: light-dark(#fdf0b0, #4a4221);
}

html, body { color: var(--ink); background: var(--desk); }

/* Headings take the focus only so that a screen reader follows along. */
h2[tabindex="-1"] { outline: none; }

.is-right { --tone: var(--green-pencil); }
.is-wrong { --tone: var(--red-pencil); }
.is-optional { --tone: var(--pen); }

.sheet {
  display: grid;
  grid-template-columns: minmax(0, 1fr);
  align-content: start;
  gap: 1.1rem;
  padding: clamp(1.1rem, 3vw, 2rem);
  border-radius: 10px;
  background: var(--paper);
  box-shadow: 0 1px 2px rgb(50 35 0 / 0.12), 0 10px 24px -14px rgb(50 35 0 / 0.35);
}

.eyebrow {
  margin: 0;
  font: 600 0.75rem / 1.4 var(--font-sans);
  letter-spacing: 0.09em;
  text-transform: uppercase;
  color: var(--muted-foreground);
}

.title { margin: 0; font: 700 clamp(1.5rem, 4vw, 1.9rem) / 1.2 var(--font-letter); }

button.choice {
  border: 1.5px solid var(--rule);
  border-radius: 10px;
  color: var(--ink);
  background: var(--paper);
  transition: border-color 0.15s, box-shadow 0.15s;
}

button.choice:hover { border-color: var(--pen); }
button.choice[aria-pressed="true"] { border-color: var(--pen); box-shadow: inset 0 0 0 1.5px var(--pen); }

.intro { max-inline-size: 52rem; margin-block: 2rem 1.5rem; }
.intro p { margin: 0.4rem 0 0; font-size: 1.05rem; }
