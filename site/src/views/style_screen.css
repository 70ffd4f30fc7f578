.choice-of-style { max-inline-size: 38rem; }

.guide { padding: 0.5rem clamp(0.6rem, 2vw, 1.25rem); }
.guide :global(:is(div, table, tr, th, td)) { background: var(--paper); }
.guide :global(td) { white-space: normal; }

/* When the rows become cards, the example needs a line to itself. */
.guide :global(td:has(.quoted)) { flex: 1 0 100%; max-inline-size: none; order: 1; }

.need { padding: 0.15rem 0.6rem; border-radius: 1rem; font-weight: 600; white-space: nowrap; color: var(--tone); background: color-mix(in srgb, var(--tone) 13%, transparent); }
.need-required { --tone: var(--green-pencil); }
.need-optional { --tone: var(--pen); }
.need-forbidden { --tone: var(--red-pencil); }

.record { white-space: nowrap; color: var(--muted-foreground); }

footer { display: flex; flex-wrap: wrap; align-items: center; justify-content: space-between; gap: 0.75rem; margin-top: 1.5rem; }
footer button { padding: 0.5rem 1rem; }
footer p { margin: 0; }
