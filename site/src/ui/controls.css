.controls { padding: 0 var(--gutter) 0.5rem; --gap: 0.5rem 0.75rem }
select { width: 11.5rem }
.switches { --gap: 0.5rem 1.1rem }

/* The hint gives way, rather than push the switches onto another line. */
.hint { flex: 1 1 0; min-width: 0; overflow: hidden; text-overflow: ellipsis; white-space: nowrap }
