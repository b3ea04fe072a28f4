.athlete { display: flex; align-items: center; gap: .6rem; min-height: 2.4rem }
.athlete small { display: block; color: var(--muted-foreground) }
.athlete .badge { margin-inline-start: .4rem }
.name { font-weight: 600 }
.has-left .name { font-weight: 400; color: var(--muted-foreground) }

.marks { font-weight: 500; letter-spacing: .08em; color: var(--muted-foreground) }
.cleared { font-weight: 800; color: var(--cleared) }
.missed { font-weight: 800; color: var(--missed) }
mark { padding: .15rem .5rem; border-radius: 1rem; font-weight: 700 }
.legend { font-size: .85rem; color: var(--muted-foreground) }

.best { margin-inline-end: .4rem; font-weight: 700; color: var(--foreground) }

/* A long name mustn't push the heights off the screen. */
.athlete > div { max-width: 18rem }
.athlete > div, .athlete small { overflow: hidden; text-overflow: ellipsis }

@media (max-width: 40rem) {
  .athlete { gap: .4rem }
  .athlete > div { max-width: 7.5rem }
}

@media print { .download { display: none } }
