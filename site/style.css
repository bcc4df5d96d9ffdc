@import "stet/look";

/* The build works out the page's colors, for light and dark, from this sea blue. */
@palette { color: #0b6e8f; gray: cool }

.shell > main { display: grid; grid-template-columns: minmax(0, 1fr); align-content: start; gap: 1rem; width: 100%; max-width: 92rem; margin-inline: auto; padding: 1.25rem 1.5rem 4rem; }
h1.brand { margin: 0; font-size: 1.05rem; white-space: nowrap; }
