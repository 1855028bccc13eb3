.mulligan {
  position: absolute;
  bottom: 1rem;
  left: 1rem;
  display: grid;
  gap: 0.2rem;
  padding: 0.4rem 0.4rem 0.3rem;
  border-radius: 0.9rem;
  background: var(--glass);
  text-align: center;
  pointer-events: none;
}

button {
  height: 44px;
  border: 0;
  border-radius: 0.6rem;
  background: var(--paper);
  color: var(--ink);
  font-weight: 600;
}

/* While it can't be pressed, a drag that starts on it is a drag on the course. */
button:enabled { pointer-events: auto; }
small { color: var(--moss); font-size: 0.8rem; }

/* Here the caption is as wide as the course, and may take two lines. */
@media (max-width: 56rem) {
  .mulligan { bottom: 4.2rem; left: 0.5rem; }
}
