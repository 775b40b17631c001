header {
  display: grid;
  grid-template-columns: 1fr auto 1fr;
  align-items: center;
  gap: 0.5rem;
  margin-bottom: 0.25rem;
  font-size: 0.75rem;
  color: var(--muted-foreground);
}

header :last-child { text-align: end }
h2 { font-size: 1rem; color: var(--foreground) }

ul {
  display: grid;
  grid-template-columns: repeat(auto-fit, minmax(6.9rem, 1fr));
  gap: 0.25rem;
  margin: 0;
  padding: 0;
  list-style: none;
}

li {
  margin: 0;
  padding: 0.2rem 0.3rem 0.3rem;
  border: 1px solid var(--rule);
  border-radius: 0.4rem;
  background: var(--panel);
  font-size: 0.72rem;
  line-height: 1.3;
}

.prize { border-color: var(--amber) }
.likeness { display: flex; align-items: center; justify-content: space-between }
.likeness :global(canvas) { width: 3.5rem }
small { font-size: 0.68rem; text-align: end; white-space: nowrap }
h3 { font-size: 0.82rem }
b { color: var(--signal) }
.worth { color: var(--amber) }
