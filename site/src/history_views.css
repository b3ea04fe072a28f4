.entries { max-width: 44rem; padding: 0; list-style: none }
li { display: flex; align-items: center; gap: .6rem; padding: .4rem 0; border-bottom: 1px solid var(--border) }
li::before { content: ""; flex: none; width: .55rem; height: .55rem; border-radius: 50%; background: var(--border) }
li.cleared::before { background: var(--cleared) }
li.missed::before { background: var(--missed) }
li.bar { font-weight: 600 }
li.bar::before { height: .2rem; border-radius: 0; background: var(--foreground) }
li p { flex: 1; margin: 0 }
time, small { font-size: .85rem; color: var(--muted-foreground) }
time { white-space: nowrap }
