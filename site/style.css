@import "stet/look";

/* The build works out the page's colors, for light and dark, from this sea blue. */
@palette { color: #0b6e8f; gray: cool }

.shell > main { width: 100%; max-width: 92rem; margin-inline: auto; padding: 1.25rem 1.5rem 4rem; }
.shell > header { gap: 1.5rem; padding-inline: max(1.5rem, (100% - 89rem) / 2); }
.shell > header [role=tablist] { align-self: stretch; align-items: stretch; margin: 0; border: 0; box-shadow: none; }
.shell > header [role=tab] { height: auto; }
.screen { display: grid; grid-template-columns: minmax(0, 1fr); gap: 1rem; margin: 0; padding: 0; }
.toolbar { --gap: 0.35rem; flex-wrap: nowrap; margin-inline-start: auto; }
h1.brand { margin: 0; font-size: 1.05rem; white-space: nowrap; }

/* A notice can quote a long name or heading that has no spaces. */
.toast { overflow-wrap: anywhere; }

/* A dialog that shows or edits one record. */
.record { width: min(36rem, 100vw - 1.5rem); max-width: none; }
.record h2 { margin: 0; outline: 0; overflow-wrap: anywhere; }
.record .about { margin: 0.2rem 0 1rem; }
.record footer { display: flex; flex-wrap: wrap; grid-column: 1 / -1; gap: 0.5rem; margin-top: 1rem; }
.record footer .end { margin-inline-start: auto; }

dialog h3 {
  margin: 1.1rem 0 0.4rem;
  color: var(--muted-foreground);
  font-size: 0.75rem;
  letter-spacing: 0.06em;
  text-transform: uppercase;
}

/* A form in one row that ends in its button, and a form in two columns. */
.fields { display: flex; flex-flow: row wrap; align-items: end; gap: 0.5rem; margin: 0; }
.fields > label { flex: 1 1 8rem; min-width: 0; }
.pairs { display: grid; grid-template-columns: repeat(auto-fit, minmax(13rem, 1fr)); gap: 0.8rem 1rem; }
.fields > button { align-self: end; }

@media (max-width: 52rem) {
  .shell > header { position: static; display: flex; flex-wrap: wrap; gap: 0 0.5rem; height: auto; padding: 0.5rem 0.75rem 0; }
  .shell > header [role=tablist] { order: 1; flex-basis: 100%; min-height: 2.6rem; }
  .shell > main { padding: 0.75rem 0.75rem 3rem; }
}

/* The name gives way to the buttons, but is still there for a screen reader. */
@media (max-width: 34rem) {
  h1.brand span { position: absolute; width: 1px; height: 1px; overflow: hidden; }
  .toolbar { --gap: 0.15rem; }
}
