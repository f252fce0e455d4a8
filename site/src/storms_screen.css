ul { padding: 0; list-style: none }
li { max-width: none; margin: 0 }
h2 { font-family: var(--font-heading); font-size: 1.4rem }
