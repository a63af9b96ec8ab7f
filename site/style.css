@import "stet/look";

@palette { color: #4a4fc4 }

:root {
  --font-heading: "Iowan Old Style", Charter, Georgia, "Liberation Serif", serif;
  --background: light-dark(#ffffff, #171935);
  --dusk: #1b1e45;
  --lamp: #f9d57e;
}

/* The parts that are always dark have glassy buttons, and text that leans toward their blue. */
.dark { --secondary: #ffffff21; --accent: #ffffff33; --muted-foreground: #b0b6dd }

html, body { background: light-dark(#f6f5f1, #0f1020) }
h2 { font-size: 1.4rem }
h2, h3, hgroup p { margin: 0 }

.page { width: min(72rem, 100% - 2rem); margin-inline: auto }
main.page { display: grid; grid-template-columns: minmax(0, 1fr); gap: 1rem; padding: 1rem 0 4rem }

/* The sky runs from midnight to the first light of a shift's end. */
.sky {
  padding-block: 0.9rem 0.6rem;
  color: var(--foreground);
  background:
    radial-gradient(60rem 11rem at 92% 135%, #f08a5d80, transparent),
    linear-gradient(105deg, #0b0d28, #1b1e4f 60%, #3a2c68);
}

.sky .page { display: grid; gap: 1.4rem }
.top { display: flex; flex-wrap: wrap; gap: 0.5rem; justify-content: space-between; align-items: center }
.top h1 { display: flex; gap: 0.5rem; align-items: center; margin: 0; font-size: 1.15rem }
.top h1 svg { color: var(--lamp) }
.toolbar { --gap: 0.25rem }

fieldset { display: grid; gap: 0.5rem; min-width: 0; margin: 0; padding: 0; border: 0 }
legend { margin-bottom: 0.35rem; padding: 0; font-weight: 600 }
fieldset small { color: var(--muted-foreground) }
.draft-hours { display: inline-flex; gap: 0.5rem; align-items: center; color: var(--muted-foreground) }
.draft-hours input { width: 5.2rem; color: var(--foreground); text-align: center }

.welcome {
  display: flex;
  flex-wrap: wrap;
  gap: 0.5rem 1rem;
  align-items: center;
  padding: 0.6rem 0.6rem 0.6rem 1rem;
  border-radius: 0.75rem;
  background: var(--selected);
}

.welcome p { flex: 1 1 20rem; margin: 0 }

[role="tablist"] { font-size: 1rem }

/* The labels shrink to stay apart on one row. In a wider font, they take a second. */
@media (max-width: 30rem) {
  [role="tablist"] { flex-wrap: wrap; gap: 0 0.5rem; justify-content: space-between; font-size: min(0.9rem, 3.9vw) }
}

[role="tabpanel"] { display: grid; grid-template-columns: minmax(0, 1fr); gap: 1rem; margin: 0; padding: 0 }

.sheet {
  display: grid;
  grid-template-columns: minmax(0, 1fr);
  gap: 1rem;
  align-content: start;
  padding: clamp(0.9rem, 2.5vw, 1.5rem);
  border: 1px solid var(--border);
  border-radius: 1rem;
  background: var(--background);
}

.sheet > p, .row > p { margin: 0 }
.sheets { display: grid; grid-template-columns: repeat(auto-fit, minmax(min(100%, 26rem), 1fr)); gap: 1rem }
.pair { display: grid; grid-template-columns: repeat(2, minmax(0, 1fr)); gap: 0.75rem }
.pair > label { align-content: start }
label:has(> .field) { grid-template-columns: minmax(0, 1fr) }
.sheets.three { grid-template-columns: repeat(auto-fit, minmax(min(100%, 21rem), 1fr)) }
.sheet .list { margin: 0 }
.next { justify-self: end }

@media print {
  html, body { background: white }
  .sky, [role="tablist"], .screen-only { display: none }
  main.page { width: auto; padding: 0 }
}
main:focus-visible { outline: none }
