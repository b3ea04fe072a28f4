.competitions {
  display: grid; grid-template-columns: repeat(auto-fill, minmax(min(20rem, 100%), 1fr)); gap: 1rem;
  padding: 0; list-style: none;
}

.tile { display: grid; gap: .4rem; align-content: start; height: 100%; color: inherit; text-decoration: none }
.tile:hover { border-color: var(--primary) }
.tile h3, .tile p { margin: 0; overflow-wrap: anywhere }
.tile h3 { font-size: 1.15rem }
.when { font-size: .9rem; color: var(--muted-foreground) }
.summary { font-weight: 500 }
.live { border-color: transparent; background: var(--track); color: #fff }
.live .when { color: var(--on-track-muted) }
.live .badge { background: #0003; color: #fff }
