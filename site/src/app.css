.frame { max-inline-size: 76rem; margin-inline: auto; padding: 1.25rem clamp(0.75rem, 3vw, 2rem) 3rem; }
