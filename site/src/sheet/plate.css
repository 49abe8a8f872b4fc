/* The map's colors, as black ink on white paper. */
.plate {
  --paper: #fff;
  --ink: #111;
  --field: none;
  --field-edge: #111;
  --leaf: #555;
  --blossom: none;
  --gravel: #fff;
  --dirt: #fff;
  --honey: #fff;
  --timber: #fff;
  --roof: #fff;
  --alarm: #111;
  --buffer: none;
  --tree-size: 1.3px;
  --rule: 0.5px solid var(--ink);

  border: 4px double var(--ink);
  background: var(--paper);
  color: var(--ink);
  font: 12px / 1.25 var(--font-heading);
  box-decoration-break: clone;
}

header {
  display: grid;
  grid-template-columns: 1fr auto 1fr;
  gap: 12px;
  align-items: baseline;
  padding: 7px 12px;
  border-bottom: var(--rule);
}
header span:last-child { text-align: end; }
h2 { margin: 0; font-size: 17px; letter-spacing: 0.14em; text-align: center; text-transform: uppercase; }
header span, h3, dt {
  margin: 0;
  color: inherit;
  font-size: 9.5px;
  font-weight: normal;
  letter-spacing: 0.08em;
  text-transform: uppercase;
}

figure { margin: 0; padding: 4px 10px 6px; }
figcaption { margin: 2px 0 0; color: inherit; font-size: 11.5px; font-style: italic; text-align: center; }
figcaption b { font-style: normal; }
p { margin: 0; }

/* The key shares the caption's line where it can, so that it pushes no stop onto another page. */
.keyed { display: flex; flex-wrap: wrap; align-items: center; justify-content: space-around; gap: 2px 12px; }

.details { display: grid; grid-template-columns: 1.35fr 1fr 1fr; border-top: var(--rule); break-inside: avoid; }
.notes { display: grid; gap: 4px; align-content: start; padding: 7px 10px; border-inline: var(--rule); }
.large-load { grid-template-columns: 1fr 1fr; }
.large-load figure { grid-column: 1 / -1; border-bottom: var(--rule); }
.large-load .notes { border-top: none; border-inline-start: none; }

dl { display: grid; grid-template-columns: auto 1fr; grid-auto-rows: 1fr; gap: 0; margin: 0; }
dt, dd { display: flex; align-items: center; align-self: stretch; margin: 0; padding: 2px 7px; }
dt:not(:first-of-type), dd:not(:first-of-type) { border-top: var(--rule); }

.way-out, #no-trips { padding: 5px 8px; border-top: var(--rule); }

.summary { display: grid; gap: 8px; place-content: center; padding: 7px 10px; font-size: 14px; text-align: center; }
.summary h3, section h3 { font-weight: bold; letter-spacing: 0.03em; text-transform: none; }
.summary h3 { font-size: 17px; }

section { margin: 0; border-top: 1.5px solid var(--ink); }
section h3 { padding: 3px 8px; font-size: 13px; }
.trip .way-out { padding-block: 3px; break-before: avoid; }

/* A later trip starts a new page if it won't fit on this one. */
.trip + .trip { break-inside: avoid; }

#left-behind { display: grid; grid-template-columns: auto 1fr; align-items: baseline; }
ul { display: grid; grid-template-columns: repeat(auto-fill, minmax(144px, 1fr)); gap: 3px 6px; margin: 0; padding: 4px 8px; list-style: none; }
li { margin: 0; break-inside: avoid; }
.letter { display: inline-block; min-width: 19px; border: 1px solid; font-size: 11px; line-height: 15px; text-align: center; }

@media screen {
  .drawing-board {
    display: grid;
    grid-template-columns: minmax(0, 760px);
    gap: 28px;
    place-content: start center;
    min-height: 100%;
    padding: 12px 20px 56px;
    background: var(--muted);
  }
  .controls { display: flex; flex-wrap: wrap; align-items: center; gap: 8px 24px; }
  .controls label { display: flex; align-items: center; gap: 8px; margin: 0; }
  .controls input { width: 7.5em; }
  .print { margin-inline-start: auto; }
  .plate { box-shadow: 0 0 0 16px #fff, 0 6px 20px 16px #0003; }
}

@media screen and (max-width: 640px) {
  .details { grid-template-columns: 1fr; }
  .notes { border-block: var(--rule); border-inline: none; }
}

@media print {
  .controls { display: none; }
}
