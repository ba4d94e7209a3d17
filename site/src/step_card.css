figure { margin: 0 }
.bars { position: relative; height: 4rem; margin-block: 1.5rem 0.75rem; border-bottom: 1px solid var(--tape) }
.bars > * { position: absolute; bottom: 0; translate: -50% }
.bar { width: 0.5rem; border-radius: 2px 2px 0 0; background: var(--tape) }
.median { top: -0.3rem; border-left: 2px solid var(--primary) }
.median b { position: absolute; bottom: 100%; translate: -50%; color: var(--primary-text); white-space: nowrap }
figcaption { color: var(--muted-foreground); font-size: 0.85rem }
.range { margin: 0 0 0.3rem; color: var(--foreground) }
