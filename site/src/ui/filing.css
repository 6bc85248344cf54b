.stack { --gap: 0.5rem }
.stack :global(button) { width: 100% }

#unknown-instruments {
  display: flex;
  align-items: start;
  gap: 0.75rem;
  margin: 0 var(--gutter) 0.75rem;
}
#unknown-instruments p { flex: 1; overflow-wrap: anywhere }
