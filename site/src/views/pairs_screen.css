.menu { display: grid; grid-template-columns: repeat(auto-fill, minmax(min(19rem, 100%), 1fr)); gap: 0.9rem; }
.menu button { display: grid; grid-template-columns: 1fr; align-content: start; gap: 0.3rem; padding: 1.1rem 1.25rem; text-align: start; white-space: normal; }
.menu b { font: 700 1.3rem / 1.3 var(--font-letter); }
.menu span { color: var(--muted-foreground); }
.suggested { font-size: 0.85rem; font-weight: 700; color: var(--plum); }

.round { --sentence-size: clamp(1.3rem, 1.05rem + 0.8vw, 1.65rem); max-inline-size: 58rem; margin-inline: auto; }
.round header { display: flex; align-items: baseline; justify-content: space-between; gap: 1rem; }
.round header button { flex: none; }

.question { margin: 0; font: italic 1.25rem / 1.35 var(--font-letter); color: var(--pen); }

.twin { display: grid; gap: 0.6rem; padding: 0.9rem clamp(0.7rem, 2vw, 1.25rem); border: 1px solid var(--rule); border-radius: 8px; }
