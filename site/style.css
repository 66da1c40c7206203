@import "stet/look";

@palette { color: #2549b8; gray: warm }

:root {
  --font-heading: "Iowan Old Style", "Palatino Linotype", Palatino, Georgia, "Liberation Serif", serif;
  --radius: 0.6rem;
  --paper: light-dark(#f7f4ec, #110f0c);
  --well: light-dark(#e6e1d4, #3a362f);
  --velvet: #172138;
  --warning-height: 0px;
}

h2 { font-family: var(--font-heading); }
html, body { background: var(--paper); }
main { max-width: 76rem; margin-inline: auto; padding: 0.9rem 1rem 2rem; }

/* The warning about unsaved changes is fixed along the top, and everything else keeps below it. */
:root:has(.unsaved) {
  --warning-height: var(--measured-warning, 0px);
  scroll-padding-top: calc(var(--warning-height) + 0.5rem);
}

@media screen {
  html { padding-top: var(--warning-height); }
}

:root:has(.unsaved) dialog {
  top: var(--warning-height);
  max-height: calc(100dvh - var(--warning-height) - 1rem);
}

/* No tone is red, since nothing that the page finds is an alarm. */
[data-tone="confirmed"] { --tone: light-dark(#14683f, #6fdca4); }
[data-tone="likely"] { --tone: light-dark(#2549b8, #93b8ff); }
[data-tone="uncertain"] { --tone: light-dark(#865400, #f4c464); }
[data-tone="quiet"] { --tone: light-dark(#5d5b55, #c3c7d1); }

.verdict { color: var(--tone); font-size: 0.82em; font-weight: 600; white-space: nowrap; }

.sheet {
  --row-background: var(--card);
  min-width: 0;
  margin: 0;
  padding: 1.1rem;
  border: 1px solid var(--border);
  border-radius: 1.1rem;
  background: var(--card);
}

.sheet > header {
  display: flex;
  flex-wrap: wrap;
  align-items: center;
  justify-content: space-between;
  gap: 0.5rem 1rem;
  margin-bottom: 0.75rem;
}

.sheet > header :is(h2, p) { margin: 0; }
.sheet h2 { font-size: 1.35rem; }

/* A small picture of a stone, with its words beside it. */
.pictured { display: flex; align-items: center; gap: 0.7rem; --gem-size: 2.9rem; }
.pictured > .gem { border-radius: 0.5rem; background: var(--velvet); print-color-adjust: exact; }
