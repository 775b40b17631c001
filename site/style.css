@import "stet/look";

@palette { color: #f0b24a; gray: cool }

:root {
  --deep: #06121b;
  --panel: #0c1d29;
  --rule: #1d3849;
  --signal: #7fe7dc;
  --amber: #f4c063;
  --background: var(--deep);
  --serif: "Iowan Old Style", "Palatino Linotype", Georgia, "Liberation Serif", serif;
}

/* The page is always dark, and the look's grays become the sea's blues. */
.page.dark {
  --card: var(--panel);
  --popover: #102635;
  --muted: #142c3c;
  --secondary: #17324a;
  --accent: #1d3849;
  --border: var(--rule);
}

.page { max-width: 110rem; margin-inline: auto; padding: 0.6rem 1rem 1rem }

h1, h2, h3, p { margin: 0 }
h1 { font: 600 1.6rem/1.15 var(--serif); color: var(--amber) }
h2 { font: 600 1.25rem/1.2 var(--serif) }

/* The purse stays in view while the page scrolls, and doesn't cover what's scrolled to. */
.masthead, .gauges { position: sticky; top: 0; z-index: 5; background: var(--deep) }
:root { scroll-padding-top: 4rem }

.masthead { display: flex; flex-wrap: wrap; align-items: center; gap: 0.5rem 1.5rem; padding-bottom: 0.6rem }
.masthead hgroup { display: block }
.masthead hgroup p { font-size: 0.8rem; line-height: 1.2 }
.masthead .row { --gap: 0.4rem }

.gauges { display: flex; gap: 1.75rem; margin: 0 0 0 auto }
.gauges dt { font-size: 0.72rem; letter-spacing: 0.06em; text-transform: uppercase; color: var(--muted-foreground) }
.gauges dd { margin: 0; font-size: 1.1rem; font-weight: 600; font-variant-numeric: tabular-nums }

/* A toast that says why a purchase was refused mustn't cover the shop. */
.toasts { --toasts-inset: auto 1rem 4.5rem auto }

.restart { display: flex; align-items: center; justify-content: space-between; gap: 1rem; margin-bottom: 0.6rem }

/* The map is as wide as it can be while the manifest beneath it stays in the window. */
.survey {
  display: grid;
  grid-template-columns: minmax(0, max(40rem, (100dvh - 15.5rem) * 1.5)) minmax(22rem, 1fr);
  grid-template-rows: auto 1fr;
  gap: 0.5rem 1rem;
}

.desk { grid-row: span 2 }

.sea, .desk { gap: 0.5rem; min-width: 0 }
.sea { display: grid; grid-template: "modes towing" "map map" / auto minmax(0, 1fr); align-content: start }
.desk { display: flex; flex-direction: column }

.panel {
  display: flex;
  flex-direction: column;
  gap: 0.5rem;
  padding: 0.6rem 0.85rem 0.85rem;
  border: 1px solid var(--rule);
  border-radius: 0.5rem;
  background: var(--panel);
}

.panel [role="tabpanel"] { margin: 0; padding: 0 }

.contacts { flex: 1 0 12rem; contain: size; margin-inline: 0; font-size: 0.82rem }
.contacts :is(th, td) { height: 2rem; padding: 0 0.3rem; vertical-align: middle }
.contacts :is(th, td):last-child { padding-left: 1.25rem }

/* The table would make its columns wider than this narrow panel. */
.contacts table { table-layout: auto; width: 100% !important; min-width: 0 !important }

@media (width < 60rem) {
  /* Here only the gauges stay at the top. */
  .masthead { display: contents }
  .masthead > .row { margin-bottom: 0.4rem }
  h1 { font-size: 1.3rem }
  .gauges { margin-inline: -1rem; padding: 0.2rem 1rem }
  .gauges dt, .gauges dd { line-height: 1.25 }

  .survey { grid-template: none / minmax(0, 1fr) }
  .sea { grid-template: "map map" "modes modes" "towing zoom" / minmax(0, 1fr) auto }
  .desk { grid-row: auto }

  /* The table has no column to fill here, so it's only as tall as its rows. */
  .contacts { flex: none; contain: none; max-height: 12rem }
}

/* On the narrowest phones, the table needs the page's margins too. */
@media (width < 23rem) {
  .contacts { margin-inline: -1rem }
}
