.controls { padding: 0 var(--gutter) 0.5rem; --gap: 0.5rem 0.75rem }
select { width: 11.5rem }
