header { align-items: end; padding: 0.9rem var(--gutter) 0.75rem; --gap: 0.5rem 1.25rem }
.end { --gap: 0.4rem }
.naming { max-width: 100% }

h1 {
  color: var(--lamp);
  font: 700 0.72rem var(--font-sans);
  letter-spacing: 0.14em;
  text-transform: uppercase;
}

input {
  field-sizing: content;
  width: auto;
  min-width: 12rem;
  max-width: 100%;
  height: auto;
  padding: 0;
  background: none;
  border: 0;
  border-bottom: 1px dashed var(--input);
  border-radius: 0;
  box-shadow: none;
  color: var(--chalk);
  font: italic 700 2.1rem/1.15 var(--font-heading);
}
