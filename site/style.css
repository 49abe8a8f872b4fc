@import "stet/look";

@palette { color: #c98a0b; gray: warm; buttons: ink }

:root {
  --font-size: 14px;
  --font-heading: "Iowan Old Style", "Palatino Linotype", Palatino, Georgia, "Liberation Serif", serif;
  --radius: 6px;

  /* The map, by day and by night. */
  --paper: light-dark(#fbf6e7, #1d2019);
  --ink: light-dark(#322a1c, #ece4cd);
  --field: light-dark(#ebeecf, #262d1f);
  --field-edge: light-dark(#87915f, #66754c);
  --leaf: light-dark(#86ad69, #527d44);
  --blossom: light-dark(#ffd0dc, #eab4c4);
  --bare-leaf: light-dark(#d5d4b4, #3a3f30);
  --hatch: light-dark(#7a6a4c, #968b6c);
  --gravel: light-dark(#e6e4de, #55575a);
  --dirt: light-dark(#dfb887, #6b4a29);
  --honey: #f6b823;
  --timber: #3a2c14;
  --range-edge: light-dark(#c58a0c, #b8891f);
  --alarm: light-dark(#b3351f, #ff937c);
  --good: light-dark(#3c6b25, #9ccc80);
  --pencil: light-dark(#1f62c4, #86b8ff);
  --water: light-dark(#3a72b4, #6fa4e0);
  --buffer: light-dark(#b3351f14, #ff937c14);
  --roof: #b9573c;
  --tree-size: 7px;
}

@page { margin: 10mm; }

.app .screen { margin: 0; padding: 0; }
.desk { display: grid; gap: 8px; min-width: 0; padding: 10px 16px; }

.panel { font-variant-numeric: tabular-nums; }
.panel section { display: grid; gap: 8px; padding: 10px 16px; border-bottom: 1px solid var(--border); }
.panel section:last-child { border-bottom: none; }
.panel header { display: flex; align-items: baseline; justify-content: space-between; gap: 8px; }
.panel h2 { margin: 0; font-size: 17px; }
.panel p { margin: 0; font-size: 13px; }
.panel .note { color: var(--muted-foreground); font-size: 12px; line-height: 1.4; }

/* On a wide screen the planner fills the window, and only its panel scrolls. */
@media screen and (min-width: 900px) {
  .app { display: grid; grid-template-rows: auto minmax(0, 1fr); height: 100dvh; }
  .screen { overflow-y: auto; }
  .planner { display: grid; grid-template: minmax(0, 1fr) / minmax(0, 1fr) 336px; height: 100%; }
  .desk { grid-template: auto auto minmax(0, 1fr) auto / minmax(0, 1fr); }
  .panel { overflow-y: auto; border-inline-start: 1px solid var(--border); }
}
