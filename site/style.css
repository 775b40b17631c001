@import "stet/look";

@palette { color: #f0b24a; gray: cool }

:root {
  --deep: #06121b;
  --panel: #0c1d29;
  --rule: #1d3849;
  --signal: #7fe7dc;
  --amber: #f4c063;
  --serif: "Iowan Old Style", "Palatino Linotype", Georgia, "Liberation Serif", serif;
}

html, body, .page { background: var(--deep) }

.page { max-width: 110rem; margin-inline: auto; padding: 0.6rem 1rem 1rem }

h1 { font: 600 1.6rem/1.15 var(--serif); color: var(--amber) }
