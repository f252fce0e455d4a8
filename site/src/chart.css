.chart { display: block; padding: 0; overflow: hidden }
.chart :global([role=tablist]) { padding: 0.25rem 1rem 0 }
.chart :global([role=tabpanel]) { display: block; margin: 0; padding: 0 }
.measure { margin: 0; padding: 0.6rem 1rem 0; font-size: 0.8rem }
.foot { padding: 0.75rem 1rem; border-top: 1px solid var(--border) }
ul { margin: 0; padding: 0; list-style: none }

.line {
  display: grid;
  grid-template-areas: "name bar shortest longest mark";
  grid-template-columns: 9.5rem minmax(0, 1fr) 5.5rem 5.5rem 6.5rem;
  gap: 0 0.75rem;
  align-items: center;
  margin: 0;
  padding-inline: 1rem;
  break-inside: avoid;
}
li.line { border-top: 1px solid var(--border) }
.heading { padding-block: 0.6rem; color: var(--muted-foreground); font-size: 0.8rem; align-items: end }
.home { box-shadow: inset 3px 0 var(--candle) }

.name { grid-area: name; display: grid; overflow-wrap: anywhere }
.name span { white-space: nowrap }
li .name { padding-block: 0.5rem }
.bar { grid-area: bar }
li .bar { display: grid; align-self: stretch }
.shortest { grid-area: shortest }
.longest { grid-area: longest }
.mark { grid-area: mark }
.shortest, .longest, .mark { text-align: end; font-variant-numeric: tabular-nums }
li .shortest { font-weight: 600 }

@media (max-width: 52rem) {
  .line {
    grid-template-areas: "name name mark" "bar bar bar" "shortest longest longest";
    grid-template-columns: auto 1fr auto;
    padding-block: 0.75rem;
  }
  li .name { padding-block: 0 }
  .heading .shortest, .heading .longest { display: none }
  .shortest { text-align: start }
  [data-label]::before { content: attr(data-label) " "; color: var(--muted-foreground); font-weight: 400 }
}
