.habit {
  --tone: var(--muted-foreground);
  display: grid;
  align-content: start;
  gap: 0.55rem;
  padding: 1.1rem clamp(0.9rem, 2vw, 1.3rem);
  border: 1.5px solid color-mix(in srgb, var(--tone) 45%, transparent);
  border-radius: 10px;
  background: color-mix(in srgb, var(--tone) 5%, var(--paper));
}

.is-found { --tone: var(--plum); }
.is-suspected { --tone: var(--ochre); border-style: dashed; }
.is-broken { --tone: var(--green-pencil); }
.is-broken h3 { text-decoration: line-through 2px var(--tone); }

header { display: flex; align-items: center; justify-content: space-between; gap: 1rem; }
header .eyebrow { display: flex; align-items: center; gap: 0.4rem; color: var(--tone); }

h3 { margin: 0; font: italic 700 1.5rem / 1.2 var(--font-letter); }
p { margin: 0; }
.tally { color: var(--muted-foreground); }

.meter { display: flex; gap: 0.25rem; }
.meter span { inline-size: 1.3rem; block-size: 0.55rem; border: 1.5px solid var(--tone); border-radius: 1rem; }
.meter .filled { background: var(--tone); }

@media (forced-colors: active) {
  .meter .filled { background: CanvasText; }
}

.marks { display: flex; flex-wrap: wrap; gap: 0.4rem; margin: 0; padding: 0; list-style: none; }
.marks li { margin: 0; padding: 0.2rem 0.7rem; border-radius: 0.9rem; background: color-mix(in srgb, var(--tone) 13%, transparent); }
.marks b { white-space: nowrap; }

.evidence { display: grid; gap: 0.4rem; margin: 0.1rem 0; padding: 0; list-style: none; }
.evidence li { margin: 0; padding-inline-start: 0.75rem; border-inline-start: 2px solid color-mix(in srgb, var(--tone) 35%, transparent); }

footer { display: flex; flex-wrap: wrap; align-items: center; gap: 0.6rem 1rem; }
.better { flex: 1 1 16rem; }
footer button { min-block-size: 2.6rem; border-color: var(--tone); font-size: 1rem; color: var(--paper); background: var(--tone); }
