.kinds { display: grid; grid-template-columns: repeat(auto-fill, minmax(min(24rem, 100%), 1fr)); gap: 1rem }
.kind h2 { margin: 0 }
.kind h2 a { color: inherit; text-decoration: none }
.kind h2 a:hover { text-decoration: underline }

.stock-level { display: grid; grid-template-columns: 6rem 1fr 4.5rem; align-items: center; gap: 0.1rem 0.75rem }
.stock-level strong { text-align: end }
.stock-level small { grid-column: 2 / 4; color: var(--muted-foreground) }
.low { --bar: var(--warning-mark) }
.low strong { color: var(--warning) }
.short { --bar: var(--destructive) }
.short strong { color: var(--destructive) }

.gauge { position: relative; height: 0.7rem; background: var(--secondary); print-color-adjust: exact }
.gauge i { position: absolute; inset-block: 0 }
.gauge .reserve { inset-block: -3px }
.left { background: var(--bar, var(--primary)) }
.wanted { background: repeating-linear-gradient(135deg, var(--bar, var(--primary)) 0 1px, transparent 1px 4px) }
.reserve { border-left: 2px solid var(--foreground) }

.legend { display: flex; flex-wrap: wrap; gap: 0.5rem 1.5rem; color: var(--muted-foreground); font-size: 0.85rem }
.legend span { display: flex; align-items: center; gap: 0.5em }
.legend i { width: 1.5rem; height: 0.7rem }
.legend .reserve { width: 0; height: 1rem }
