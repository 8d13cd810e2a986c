.cards { display: grid; grid-template-columns: repeat(auto-fill, minmax(min(310px, 100%), 1fr)); gap: 12px }

article {
  display: flex;
  flex-direction: column;
  gap: 8px;
  padding: 14px 18px;
  border: 1px solid var(--rule);
  border-radius: 6px;
  background: var(--sheet);
}

article :global(p) { margin: 0; line-height: 1.35 }
b, .why { display: block }
.why { color: var(--faint-ink) }

.pair { display: flex; justify-content: center; gap: 12px; margin: auto 0 }
figure { flex: 0 1 135px; min-width: 0; margin: 0 }
.plants figure { flex-basis: 160px }
.large figure { flex-basis: 260px }
figcaption { margin: 2px 0 0; color: var(--faint-ink); font-size: 0.75rem; letter-spacing: 0.08em; text-align: center; text-transform: uppercase }
.of-other figcaption { color: var(--other-ink) }

header { display: flex; align-items: baseline; justify-content: space-between }
h3 { margin: 0; font-size: 1.15rem }
.levels { font-weight: 700; font-variant-numeric: tabular-nums }

svg { width: 100%; height: 60px; border-radius: 3px; background: rgb(120 85 30 / 0.06); overflow: visible }
rect { fill: rgb(229 187 85 / 0.35) }
polyline { fill: none; stroke: var(--rust); stroke-width: 2.5; stroke-linecap: round; stroke-linejoin: round; vector-effect: non-scaling-stroke }
polyline.of-other { stroke: var(--other-ink); stroke-dasharray: 5 4; stroke-linecap: butt }

dl { display: block; margin: 0 }
dl div { display: grid; grid-template-columns: 5.2em 1fr; color: var(--faint-ink) }
dt { color: inherit; font-size: 0.95rem; font-weight: inherit }
dd { display: grid; grid-template-columns: 1fr 3.3em; margin: 0; font-size: 0.95rem; text-align: right; font-variant-numeric: tabular-nums }
.track { position: relative; background: linear-gradient(var(--rule), var(--rule)) center / 1px 100% no-repeat }
.track span { position: absolute; top: 25%; left: 50%; height: 50%; background: #cdb98f }
.track .fall { right: 50%; left: auto }
dl .named { color: var(--ink); font-weight: 700 }
.named .track span { background: #b5492c }

/* The large plants take the room of two cards, or of four where there are three to a row. */
@media (min-width: 700px) {
  .large { grid-column: span 2 }
}

@media (min-width: 1020px) {
  .large { grid-row: span 2 }
  .large figure { flex-basis: 380px }
}
