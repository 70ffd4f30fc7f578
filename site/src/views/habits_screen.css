.cards, .others { display: grid; grid-template-columns: repeat(auto-fit, minmax(min(28rem, 100%), 1fr)); gap: 1.1rem; }
.others { margin-top: 1.1rem; }

.nothing { margin: 0; padding: 1.5rem; border: 1.5px dashed var(--tray-edge); border-radius: 10px; text-align: center; }

section { gap: 0.6rem; }
ul { columns: 20rem; margin: 0; padding: 0; list-style: none; }
li { margin: 0; padding: 0.25rem 0 0.25rem 1.5rem; font: italic 1.1rem / 1.35 var(--font-letter); text-indent: -1.5rem; break-inside: avoid; }
li::before { content: "?"; display: inline-block; inline-size: 1.5rem; font: 700 1rem var(--font-sans); text-indent: 0; color: var(--muted-foreground); }
#clear li::before { content: "–"; }
