/* Its height never changes, or selecting a piece would move the map under the pointer. */
#inspector {
  display: flex;
  align-items: center;
  gap: 4px 10px;
  height: 48px;
  padding: 0 8px 0 12px;
  border-radius: var(--radius);
  outline: none;
  background: var(--muted);
}

h2 { margin: 0; font-size: 16px; white-space: nowrap; }
p { flex: 1; margin: 0; font-size: 13px; line-height: 1.3; }

label { display: flex; align-items: center; gap: 8px; font-weight: normal; white-space: nowrap; }
input[type="number"] { width: 5.5em; }
.name { width: 12em; }
.delete { margin-inline-start: auto; }

@media (max-width: 1020px) {
  #inspector { flex-wrap: wrap; align-content: center; height: 88px; }
  p { flex-basis: 9em; }
}
