.sentence {
  margin: 0 0 0.5rem;
  font: var(--sentence-size, clamp(1.4rem, 1.05rem + 1.3vw, 2rem)) / 2.05 var(--font-letter);
  color: var(--ink);
}

.word { white-space: nowrap; }

@media (pointer: coarse) {
  .word .gap { inline-size: 0.66em; }
}

/* A gap is as wide after checking as before, so that no word moves. */
.gap {
  position: relative;
  display: inline-block;
  box-sizing: border-box;
  inline-size: 0.52em;
  min-inline-size: 0;
  block-size: 0.8em;
  min-block-size: 0;
  margin: 0.62em -0.13em 0 0.1em;
  padding: 0;
  border: 0;
  border-radius: 0.16em;
  font: inherit;
  font-weight: 700;
  line-height: 0.2;
  text-align: center;
  vertical-align: middle;
  color: var(--pen);
}

/* An empty gap is a little tray, since a dot would be read as a period. */
button.gap {
  display: inline-grid;
  align-content: start;
  background: linear-gradient(transparent 45%, var(--tray));
  box-shadow: inset 0 -1.5px var(--tray-edge);
  cursor: pointer;
  touch-action: manipulation;
}

/* A finger that lands on the edge of a word still hits the gap beside it. */
button.gap::before { content: ""; position: absolute; inset: -0.8em -0.3em -0.4em; }

@media (hover: hover) {
  button.gap:hover { background-color: var(--pen-wash); }
}

button.gap[aria-pressed="true"]:not(.in-draft) { background: var(--pen-wash); box-shadow: none; animation: ink 0.2s ease-out; }

/* A draft's own commas are in print, and only her changes are in pen. */
.gap.in-draft { color: var(--ink); }
button.gap.changed { color: var(--paper); background: var(--pen); box-shadow: none; animation: ink 0.2s ease-out; }

/* Where she has taken a comma out, there's an empty box with a stroke through it. */
button.gap.changed[aria-pressed="false"] {
  background: linear-gradient(to top left, transparent calc(50% - 1px), var(--pen) 0 calc(50% + 1px), transparent 0), var(--pen-wash);
  box-shadow: inset 0 0 0 1.5px var(--pen);
}

.ruled { color: var(--tone); background: color-mix(in srgb, var(--tone) 13%, transparent); }

.ruled::after {
  content: attr(data-note);
  position: absolute;
  inset: calc(100% + 0.1rem) auto auto 50%;
  translate: -50% 0;
  inline-size: 1.05rem;
  border-radius: 50%;
  font: 700 0.68rem / 1.05rem var(--font-sans);
  color: var(--paper);
  background: var(--tone);
}

.inserted { color: var(--paper); background: var(--tone); animation: ink 0.35s ease-out; }

.struck::before {
  content: "";
  position: absolute;
  inset: 50% -0.12em auto;
  border-top: 1.5px solid var(--tone);
  rotate: -35deg;
}

/* Forced colors would drop the backgrounds and shadows that a gap is drawn with. So it keeps its pen
   and pencils, takes its ink and its tray from her theme, and gets an edge where a wash is faint. */
@media (forced-colors: active) {
  .gap {
    --ink: CanvasText;
    --tray: transparent;
    --tray-edge: CanvasText;
    forced-color-adjust: none;
  }

  .gap:focus-visible { outline-color: Highlight; }
  .ruled { box-shadow: inset 0 0 0 1px var(--tone); }
}

.meaning {
  inline-size: fit-content;
  margin: 0;
  padding: 0.5rem 0.9rem;
  border-radius: 2px 2px 12px 2px;
  color: var(--ink);
  background: var(--sticky);
  box-shadow: 0 2px 4px -1px rgb(80 60 0 / 0.25);
}

.meaning b {
  display: block;
  font-size: 0.7rem;
  letter-spacing: 0.08em;
  text-transform: uppercase;
  opacity: 0.75;
}

@media (prefers-reduced-motion: no-preference) {
  @keyframes ink { from { scale: 1.5; } }
}
