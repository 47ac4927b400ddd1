/* The message bar keeps its height, so that the map doesn't jump as the words change. */

.message-bar {
  --tone: var(--line);
  display: flex;
  align-items: center;
  gap: 0.75rem 1.25rem;
  min-height: 6.25rem;
  padding: 0.6rem 1.25rem;
  border-top: 3px solid var(--tone);
  background: var(--panel);
}

.message-bar.tone-alarm { --tone: var(--alarm); background: #2c161d }
.message-bar.tone-success { --tone: var(--good); background: #12281f }

.message { display: grid; flex: 1; gap: 0.1rem; margin: 0 }
.message strong { font-size: 1.1rem }
.message span { color: #c2cbdc; font-size: 0.95rem; line-height: 1.35 }
