.arena {
  display: grid; grid-template-columns: 12rem minmax(0, 1fr); gap: 1.25rem 2rem; align-items: start;
  padding: 1.5rem; border-radius: 1rem; background: var(--track); color: #fff;
}
.arena.has-queue { grid-template-columns: 12rem minmax(0, 1fr) 18rem }
.now { display: grid; gap: 1rem }
.news { display: grid; gap: .5rem; align-content: start }

/* The official's buttons stay in one place from one athlete to the next. */
.has-controls .news { min-height: 11.5rem }
.arena p, .arena h2, .arena ol { margin: 0 }
.arena ol { padding: 0; list-style: none }
.arena small { color: var(--on-track-muted) }
h2 { font-size: 2.1rem; line-height: 1.15; overflow-wrap: anywhere }
h2 small { display: inline-block; font-size: 1rem; font-weight: 400; letter-spacing: 0 }
.eyebrow {
  display: flex; justify-content: space-between;
  font-size: .78rem; font-weight: 600; letter-spacing: .07em; text-transform: uppercase;
  color: var(--on-track-muted);
}

.tries { display: flex; align-items: center; gap: .35rem }
.tries :last-child { margin-inline-start: .3rem }
.pip { flex: none; width: .8rem; height: .8rem; border: 2px solid #fff; border-radius: 50%; background: #fff }
.pip.is-spent { background: none; opacity: .5 }
.forecast { padding: .65rem .9rem; border-radius: .6rem; background: #0003 }

.queue { display: grid; gap: .4rem }
.queue ol { max-height: 13rem; overflow-y: auto }
.queue li > * {
  display: flex; align-items: baseline; gap: .5rem; width: 100%; padding: .5rem 0;
  border-top: 1px solid #fff3; border-radius: 0; color: inherit; text-align: start;
}
.queue button:hover .who { text-decoration: underline }
.queue .who { overflow: hidden; text-overflow: ellipsis; white-space: nowrap }
.queue li small { flex: 1 0 auto }

.podium { display: grid; gap: .5rem; max-width: 32rem }
.podium li { display: flex; align-items: center; gap: .75rem; font-size: 1.1rem }
.podium strong { flex: 1; overflow-wrap: anywhere }
.podium .is-winner { font-size: 1.7rem }

.uprights { width: 100%; height: auto; fill: #fff; text-anchor: middle }
.mat { fill: #0004 }
.left-behind { opacity: .3 }
.posts { stroke: var(--on-track-muted); stroke-width: 4; stroke-linecap: round }
.crossbar { stroke: #fde047; stroke-width: 5; stroke-linecap: round }
.height { font-size: 50px; font-weight: 800 }
.caption { font-size: 14px; fill: var(--on-track-muted) }

@media (prefers-reduced-motion: no-preference) { .crossbar { transition: transform .6s } }

@media (max-width: 62rem) {
  .arena.has-queue { grid-template-columns: 12rem minmax(0, 1fr) }
  .queue { grid-column: 1 / -1 }
}

/* On a phone the drawing floats beside the name, so that the official's buttons stay in reach. */
@media (max-width: 40rem) {
  .arena { display: flow-root; padding: 1rem }
  .uprights { float: inline-end; width: 6.2rem; margin: 0 0 .5rem .5rem }
  .now, .news { display: block; align-content: normal }
  .news:not(:last-child) { margin-bottom: .75rem }
  .has-controls .news { min-height: 14rem }
  .arena .news > * + * { margin-top: .45rem }
  h2 { font-size: 1.55rem }
  h2 small { display: block; font-size: .9rem }
  .caption { font-size: 20px }
  .forecast, .podium { clear: both }
  .podium .is-winner { font-size: 1.3rem }
  .queue { clear: both; margin-top: 1rem }
}

@media print { .arena { display: none } }
