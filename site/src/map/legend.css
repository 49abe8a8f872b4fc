ul { display: flex; flex-wrap: wrap; gap: 2px 20px; margin: 0; padding: 0; list-style: none; }
li { display: flex; align-items: center; gap: 6px; margin: 0; color: var(--muted-foreground); font-size: 12px; }

/* It keeps its room, so that the rain switch can't resize the map. */
.unused { visibility: hidden; }

span { width: 15px; height: 15px; }
.covered { background: radial-gradient(circle at 6px 6px, var(--blossom) 2.5px, #0000 3px), radial-gradient(var(--leaf) 5px, #0000 5.5px); }
.at-stake { background: radial-gradient(var(--water) 5px, #0000 5.5px); }
.far { background: repeating-linear-gradient(135deg, var(--hatch) 0 1px, var(--bare-leaf) 1px 4px); }
.pile {
  border: 1.5px solid var(--timber);
  border-radius: 2px;
  background: var(--honey);
  color: var(--timber);
  font-size: 10px;
  font-weight: bold;
  line-height: 13px;
  text-align: center;
}
