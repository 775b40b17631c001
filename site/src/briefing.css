ol { display: grid; gap: 0.8rem; margin: 0.4rem 0; padding: 0; list-style: none; counter-reset: step }
li { position: relative; margin: 0; padding-left: 2.2rem; counter-increment: step }

li::before {
  content: counter(step);
  position: absolute;
  left: 0;
  width: 1.5rem;
  border: 1px solid var(--signal);
  border-radius: 50%;
  color: var(--signal);
  font-size: 0.8rem;
  line-height: 1.375rem;
  text-align: center;
}

b { color: var(--signal) }
