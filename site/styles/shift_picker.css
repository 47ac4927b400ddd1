.picker { display: flex; flex-wrap: wrap; gap: 0.25rem; margin-inline: auto; padding: 3px }

/* A phone has no room for a second row, and a finger can slide the list, which a mouse can't. */
@media (hover: none) and (pointer: coarse) {
  .picker { flex-wrap: nowrap; overflow-x: auto; scrollbar-width: none }
}

.picker button {
  display: grid;
  flex: none;
  place-items: center;
  gap: 0;
  width: 2.75rem;
  padding: 0.15rem 0 0.3rem;
  border-radius: 8px;
  color: var(--faint);
  line-height: 1.35;
}

.picker button:focus-visible { outline-offset: -2px }
.picker button:hover { background: var(--panel) }
.picker button[aria-current] { background: var(--panel); color: var(--chalk); box-shadow: inset 0 0 0 1.5px var(--gold) }
.picker .stars svg { width: 0.7rem; height: 0.7rem }
