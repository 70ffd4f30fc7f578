.quoted { margin: 0; font: 1.08rem / 1.35 var(--font-letter); }
.meant { margin: 0; font-size: 0.85rem; color: var(--muted-foreground); }

.quoted mark { margin-inline-start: 0.08em; padding-inline: 0.18em; border-radius: 3px; font-weight: 700; }
.quoted .here { white-space: pre-wrap; color: var(--pen); background: var(--pen-wash); }
.quoted .extra { color: var(--paper); background: var(--red-pencil); }

/* This is the proofreader's caret, which points to where something is missing. */
.quoted .absent {
  display: inline-block;
  inline-size: 0.7em;
  block-size: 0.7em;
  margin-inline: 0.05em -0.2em;
  border-radius: 0;
  vertical-align: -0.3em;
  background: var(--red-pencil);
  clip-path: polygon(50% 0, 100% 100%, 72% 100%, 50% 52%, 28% 100%, 0 100%);
}

/* Forced colors would make each of these yellow, which is lost on white. */
@media (forced-colors: active) {
  .quoted mark { forced-color-adjust: none; }
  .quoted .here { box-shadow: inset 0 0 0 1px var(--pen); }
}
