.fields { display: flex; justify-content: space-between; gap: 12px; }
label { display: flex; align-items: center; gap: 6px; font-size: 12px; font-weight: normal; line-height: 1.15; }
input { flex: none; width: 4.6em; }

#truck { display: block; width: 100%; max-width: 380px; margin: auto; border-radius: var(--radius); cursor: grab; touch-action: none; }
#truck:hover, #truck.target { background: var(--muted); }
