main { display: grid; min-height: 100dvh }
@media (min-width: 52rem) { main { grid-template-columns: 6fr 5fr } }

section { display: grid; place-items: center; padding: 2rem 1.5rem }
.night { background: linear-gradient(var(--night), #2b2966); color: #fff }
.night > div { max-width: 30rem; --gap: 1.25rem }
.flame { width: 2.5rem; height: 2.5rem; color: var(--candle) }
h1 { font-size: clamp(2rem, 5vw, 3.5rem); line-height: 1.05 }
h1 + p { font-size: 1.1rem }

.example {
  display: grid;
  grid-template-columns: 4fr 8fr 6fr;
  border-inline: 4px solid var(--candle);
  background: #ffffff26;
  line-height: 2.5rem;
  text-align: center;
}
.certain { background: #b5b3fa; color: var(--night); font-weight: 600 }
