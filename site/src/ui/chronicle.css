ol { max-height: 36rem; margin: 0; padding: 0; overflow-y: auto; list-style: none }
li { margin: 0; border-left: 3px solid var(--kind) }
li + li { margin-top: 0.4rem }

button { display: flex; align-items: start; justify-content: start; gap: 1rem; width: 100%; padding: 0.4rem 0.9rem; text-align: start }
button:hover { background: var(--muted) }
b { color: var(--chalk); font-size: 1.15rem }
span { overflow-wrap: anywhere }
.kind { display: block }
