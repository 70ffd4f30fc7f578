<svg xmlns="http://www.w3.org/2000/svg" viewBox="0 0 32 32">
  <circle cx="16" cy="16" r="16" fill="#27498f"/>
  <path d="M16 7a5 5 0 1 0 1.2 9.85c-.3 2.9-2 5-5.2 6.6l.8 1.55c5.5-2 8.4-6.3 8.4-11.6C21.2 9.5 19 7 16 7z" fill="#fffdf8"/>
</svg>
