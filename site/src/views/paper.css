.paper {
  display: grid;
  gap: 0.8rem;
  padding: 1.6rem clamp(1.2rem, 3vw, 2.1rem) 1.2rem;
  border-top: 6px solid var(--pen);
  border-radius: 2px;
  font: 1.03rem / 1.5 var(--font-letter);
  background: var(--paper);
  box-shadow: 0 1px 2px rgb(50 35 0 / 0.14), 4px 5px 0 -1px var(--paper), 4px 6px 3px rgb(50 35 0 / 0.18);
}

.is-draft { grid-template-columns: minmax(0, 1fr); padding-inline: clamp(0.9rem, 3vw, 2.6rem); font-size: 1.2rem; }

p, h3 { margin: 0; }
h3 { font: inherit; font-weight: 700; }
sup { line-height: 0; color: var(--muted-foreground); }

header { display: grid; padding-bottom: 0.8rem; border-bottom: 3px double var(--rule); text-align: center; }
header b { font-size: 1.3rem; font-variant: small-caps; letter-spacing: 0.04em; color: var(--pen); }
header span { font-size: 0.9rem; font-style: italic; color: var(--muted-foreground); }

.date { text-align: end; }
.closing { position: relative; }
.signature { display: block; font-size: 1.2rem; font-style: italic; color: var(--pen); }

.with-comma { white-space: nowrap; }

.comma {
  position: relative;
  min-inline-size: 0;
  min-block-size: 0;
  padding: 0 0.06em;
  border: 0;
  border-radius: 3px;
  font: inherit;
  font-weight: 700;
  line-height: 1.15;
  vertical-align: baseline;
  color: var(--pen);
  background: var(--pen-wash);
  cursor: help;
}

.comma::before { content: ""; position: absolute; inset: -0.2em -0.6em; }
.comma:hover, .comma[aria-expanded="true"] { color: var(--paper); background: var(--pen); }

.paper :global(.why) {
  font: 0.95rem / 1.4 var(--font-sans);
  text-align: start;
  white-space: normal;
}

.unwritten { display: block; block-size: 0.5rem; margin-block: 0.85rem; border-radius: 1rem; background: var(--tray); }
.unwritten:last-child { inline-size: 62%; margin-bottom: 0.3rem; }
.unwritten.next { background: color-mix(in srgb, var(--pen) 30%, transparent); }

@media (forced-colors: active) {
  .unwritten { border: 1px dotted; }
  .unwritten.next { border-style: solid; }
}

.stamp {
  position: absolute;
  inset: 0.3rem 0 auto auto;
  padding: 0.15rem 0.7rem;
  border: 4px double;
  border-radius: 6px;
  font: 700 1.05rem / 1.5 var(--font-sans);
  letter-spacing: 0.12em;
  text-transform: uppercase;
  color: var(--green-pencil);
  rotate: -9deg;
}

footer {
  display: grid;
  gap: 0.2rem;
  padding-top: 0.7rem;
  border-top: 1px solid var(--rule);
  font: 0.8rem / 1.4 var(--font-sans);
  color: var(--muted-foreground);
}

@media (prefers-reduced-motion: no-preference) {
  .written { animation: dry 1.4s ease-out; }
  .stamp { animation: thump 0.3s ease-in; }
}

@keyframes dry { from { background: var(--sticky); } }

/* The stamp's right edge stays put as it shrinks. A phone would widen the page if it stuck out. */
@keyframes thump { from { scale: 2.2; translate: -60% 0; opacity: 0; } }
