section { outline: none; }
.raining { background: light-dark(#e9f0f7, #18222e); }
h2 { display: flex; flex: 1; align-items: center; gap: 6px; }
h2 label { flex: 1; font: inherit; cursor: pointer; }

#stranded { color: var(--alarm); font-weight: 600; }
#stranded.safe { color: var(--good); }
.lost { color: var(--water); font-weight: 600; white-space: nowrap; }
.lost::before { content: "● "; }

ul { display: grid; gap: 6px; margin: 0; padding: 0; list-style: none; }
li { display: flex; align-items: center; gap: 8px; margin: 0; font-size: 13px; line-height: 1.2; }
li div { display: grid; flex: 1; }
small { color: var(--muted-foreground); font-size: 12px; }

.letter {
  min-width: 22px;
  border-radius: 11px;
  background: var(--alarm);
  color: var(--paper);
  font-weight: bold;
  line-height: 22px;
  text-align: center;
}
