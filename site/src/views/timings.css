.timings { display: flex; align-items: center; justify-content: space-between; gap: 1rem; min-height: 50px }
p { display: grid; margin: 0; line-height: 1.35 }
.spread { color: var(--muted-foreground); font-variant-numeric: tabular-nums }

.risk-spotless { color: var(--go) }
.risk-sometimes { color: var(--caution) }
.risk-often { color: var(--stop) }

svg { flex: none; width: 110px; height: 50px }
rect { fill: var(--pace) }
line { stroke: var(--muted-foreground); stroke-width: 1 }

.legend { display: flex; flex-wrap: wrap; gap: 0 0.7rem; color: var(--muted-foreground); font-size: 0.8rem }
.legend span::before {
  content: "";
  display: inline-block;
  width: 0.45rem;
  height: 0.65rem;
  margin-inline-end: 0.3rem;
  border-radius: 1.5px;
  background: var(--pace);
}
