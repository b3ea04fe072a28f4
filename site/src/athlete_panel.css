.own { border-color: var(--primary); --gap: .75rem }
.own h2 { font-size: 1.35rem }
.own form { align-items: end }
.ahead { display: grid; gap: .5rem }
.ahead p { margin: 0; font-size: .9rem }
.height { min-width: 3.8rem; font-variant-numeric: tabular-nums }
.height[aria-pressed=true] { background: var(--foreground); color: var(--background); text-decoration: line-through }
@media print { .own { display: none } }
