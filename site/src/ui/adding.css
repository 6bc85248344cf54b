form {
  display: flex;
  flex-flow: row wrap;
  align-items: end;
  gap: 0.5rem 0.75rem;
  max-width: none;
  margin: 0 var(--gutter) 0.75rem;
  padding: 0.75rem 1rem;
  background: var(--popover);
  border: 1px solid var(--border);
  border-radius: var(--radius);
}

p { flex-basis: 100%; margin: 0; font-size: 0.85rem }
button { align-self: end }
