ul {
  display: grid;
  grid-template-columns: repeat(auto-fill, minmax(min(12rem, 40%), 1fr));
  gap: 1.5rem 1rem;
  padding: 0;
  list-style: none;
}

li { display: grid; align-content: start; justify-items: center; gap: 0.3rem; margin: 0; }
