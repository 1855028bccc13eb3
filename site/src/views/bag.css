.bag { display: grid; grid-template-columns: repeat(3, 1fr); gap: 0.35rem; }

.bag button {
  display: grid;
  align-content: start;
  justify-items: center;
  gap: 0.4rem;
  padding: 0.55rem 0.1rem 0.4rem;
  border: 2px solid transparent;
  border-radius: 0.8rem;
  font-size: 0.8rem;
  font-weight: 600;
  line-height: 1.15;
  text-align: center;
}

.bag button:hover { background: #0000000a; }
.bag button[aria-pressed=true] { border-color: var(--forest); background: #fffdf5; opacity: 1; }

/* On a phone, the bag comes straight after the controls, so that it's on the first screen. */
@media (max-width: 56rem) {
  .bag { order: -1; }
}
