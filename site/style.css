@import "stet/look";

@palette { color: #2549b8; gray: warm }

:root {
  --font-heading: "Iowan Old Style", "Palatino Linotype", Palatino, Georgia, "Liberation Serif", serif;
  --radius: 0.6rem;
}

h2 { font-family: var(--font-heading); }
body { background: light-dark(#f7f4ec, #14161c); }
main { max-width: 76rem; margin-inline: auto; padding: 1.25rem 1rem 4rem; }

/* No tone is red, since nothing that the page finds is an alarm. */
[data-tone="confirmed"] { --tone: light-dark(#14683f, #6fdca4); }
[data-tone="likely"] { --tone: light-dark(#2549b8, #93b8ff); }
[data-tone="uncertain"] { --tone: light-dark(#865400, #f4c464); }
[data-tone="quiet"] { --tone: light-dark(#5d5b55, #c3c7d1); }

.verdict { color: var(--tone); font-size: 0.82em; font-weight: 600; white-space: nowrap; }
