.schedule { width: 100%; margin: 0; padding: 0; border: none; border-radius: 0; background: none; box-shadow: none; }

.schedule :global(th), .schedule :global(td) {
  height: auto;
  padding: 2px 7px;
  border: none;
  border-top: 0.5px solid var(--ink);
  background: none;
  color: var(--ink);
  font: 12px / 1.2 var(--font-heading);
}
.schedule :global(:is(th, th *, td)) { white-space: normal; }
.schedule :global(th) { padding-block: 4px; font-size: 9.5px; letter-spacing: 0.08em; text-transform: uppercase; }

.balloon {
  display: inline-block;
  min-width: 17px;
  margin-block: 1px;
  border: 1px solid;
  border-radius: 9px;
  font-size: 11px;
  font-weight: bold;
  line-height: 15px;
  text-align: center;
}
.balloon.wet { outline: 1px solid; outline-offset: 1px; }
.aboard { font-size: 14px; }
.later { display: block; }
.tick-box { display: block; width: 12px; height: 12px; margin: auto; border: 1px solid; }

/* On a phone the columns give up their set widths, so that the counts stay in sight. */
@media screen and (max-width: 640px) {
  .schedule :global(table) { min-width: 0 !important; table-layout: auto; }
  .schedule :global(:is(col, th, td)) { width: auto !important; min-width: 0; padding-inline: 4px; }
  .schedule :global(:is(th, td):last-child) { display: none; }
}
