.styles { display: grid; grid-template-columns: repeat(auto-fit, minmax(min(14rem, 100%), 1fr)); gap: 0.75rem; }
.styles button { display: grid; justify-items: center; gap: 0.15rem; padding: 1rem; }
.example { font: 1.4rem / 1.3 var(--font-letter); }
small { font-size: 0.9rem; color: var(--muted-foreground); }
