.choice-of-style { max-inline-size: 38rem; }

.guide { --background: var(--paper); padding: 0.5rem clamp(0.6rem, 2vw, 1.25rem); }
.guide :global(td) { white-space: normal; }

.need { padding: 0.15rem 0.6rem; border-radius: 1rem; font-weight: 600; white-space: nowrap; color: var(--tone); background: color-mix(in srgb, var(--tone) 13%, transparent); }
.need-required { --tone: var(--green-pencil); }
.need-optional { --tone: var(--pen); }
.need-forbidden { --tone: var(--red-pencil); }

.record { white-space: nowrap; color: var(--muted-foreground); }

footer { display: flex; flex-wrap: wrap; align-items: center; justify-content: space-between; gap: 0.75rem; margin-top: 1.5rem; }
footer button { padding: 0.5rem 1rem; }
footer p { margin: 0; }
