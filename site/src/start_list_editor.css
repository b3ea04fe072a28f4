.entrant { display: flex; flex: 1; align-items: center; gap: .4rem; min-width: 0 }
.entrant > div { flex: 1; min-width: 0; overflow-wrap: anywhere }
.entrant small { display: block; color: var(--muted-foreground) }
form.card { max-width: none }
.pair { display: grid; grid-template-columns: repeat(auto-fit, minmax(11rem, 1fr)); gap: 1rem }
