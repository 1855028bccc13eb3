.toolbar {
  display: flex;
  justify-content: center;
  margin-top: -0.3rem;
  padding-bottom: 0.4rem;
  border-bottom: 1px solid var(--rule);
}
