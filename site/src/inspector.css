#outcome {
  padding: 0.4rem;
  border: 1px solid var(--rule);
  border-radius: 0.4rem;
  color: var(--amber);
  font-weight: 600;
  text-align: center;
}
