@import "stet/look";

@palette { color: #c98a0b; gray: warm; buttons: ink }

:root {
  --font-size: 14px;
  --font-heading: "Iowan Old Style", "Palatino Linotype", Palatino, Georgia, "Liberation Serif", serif;
  --radius: 6px;

  /* The map, by day and by night. */
  --paper: light-dark(#fbf6e7, #1d2019);
  --ink: light-dark(#322a1c, #ece4cd);
  --field: light-dark(#ebeecf, #262d1f);
  --field-edge: light-dark(#87915f, #66754c);
  --leaf: light-dark(#86ad69, #527d44);
  --blossom: light-dark(#ffd0dc, #eab4c4);
  --bare-leaf: light-dark(#d5d4b4, #3a3f30);
  --hatch: light-dark(#7a6a4c, #968b6c);
  --gravel: light-dark(#e6e4de, #55575a);
  --dirt: light-dark(#dfb887, #6b4a29);
  --honey: #f6b823;
  --timber: #3a2c14;
  --range-edge: light-dark(#c58a0c, #b8891f);
  --alarm: light-dark(#b3351f, #ff937c);
  --buffer: light-dark(#b3351f14, #ff937c14);
  --roof: #b9573c;
  --tree-size: 7px;
}

.app { display: grid; grid-template-rows: auto minmax(0, 1fr); height: 100dvh; }
.workspace { display: grid; }
