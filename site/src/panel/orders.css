ul { margin: 0 -8px; padding: 0; list-style: none; }
li { margin: 0; }

.order {
  display: grid;
  grid-template-columns: minmax(0, 1fr) auto 80px;
  gap: 0 8px;
  align-items: center;
  width: 100%;
  padding: 4px 8px;
  border-radius: var(--radius);
  font-size: 13px;
  line-height: 1.25;
  text-align: start;
}
.order:hover, .order[aria-pressed="true"] { background: var(--muted); }
.name { overflow: hidden; text-overflow: ellipsis; white-space: nowrap; }
.verdict { color: var(--good); font-weight: 600; text-align: end; }
.short .verdict { color: var(--alarm); }
small { color: var(--muted-foreground); font-size: 11.5px; text-align: end; }

.bar { grid-column: span 2; height: 5px; overflow: hidden; border-radius: 3px; background: var(--border); }
.bar span { display: block; height: 100%; background: var(--leaf); }
.short .bar span { background: var(--honey); }
