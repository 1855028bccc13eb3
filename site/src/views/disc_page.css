.page { display: grid; gap: 0.55rem; }
h2 { margin: 0; font-size: 1.2rem; }
p { margin: 0; font-size: 0.9rem; }
hgroup p { color: var(--pencil); font-style: italic; }
small { color: var(--pencil); }
ol { max-height: 11.5rem; margin: 0; padding: 0; overflow-y: auto; list-style: none; }
li { margin: 0; border-top: 1px solid var(--rule); }

li button {
  display: flex;
  justify-content: space-between;
  gap: 0.5rem;
  width: 100%;
  padding: 0.35rem 0.4rem;
  border-radius: 0;
  font-size: 0.85rem;
}

li em { margin-right: auto; background: #dbe8c8; color: var(--forest); font-style: normal; }
li button:hover { background: #0000000a; }
li button.traced { background: #ffe79a; }
