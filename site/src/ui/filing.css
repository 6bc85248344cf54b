.stack { --gap: 0.5rem }
.stack :global(button) { width: 100% }
