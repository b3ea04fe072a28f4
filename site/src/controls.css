.marks-to-enter { display: grid; grid-template-columns: 3fr 3fr 2fr; gap: .6rem; touch-action: manipulation }
.marks-to-enter.has-no-pass { grid-template-columns: 1fr 1fr }
.marks-to-enter button { min-width: 0; height: 4rem; padding-inline: .5rem; border: 0; font-size: 1.15rem; font-weight: 700 }
.marks-to-enter button:hover { filter: brightness(1.08) }
.marks-to-enter .cleared { background: #86efac; color: #052e16 }
.marks-to-enter .missed { background: #1c1917; color: #fff }
.marks-to-enter .passed { background: #fff; color: #1c1917 }
.marks-to-enter :global(kbd) { border-color: currentColor; color: inherit; font-size: .8rem }
:is(.marks-to-enter, .raise) button:focus-visible, .start-jump-off:focus-visible { outline-color: #fff }

.raise { display: flex; flex-flow: row nowrap; gap: .6rem; max-width: 24rem; clear: both }
.raise .input { flex: none; width: 6.5rem; padding-inline-end: .8rem; height: 4rem; background: var(--background); color: var(--foreground) }
.raise input { font-size: 1.3rem; font-weight: 700 }
.start-jump-off { width: 100%; max-width: 24rem }
.raise button, .start-jump-off { flex: 1; height: 4rem; border: 0; background: #fde047; color: #422006; font-size: 1.1rem; font-weight: 700 }

.latest { flex: 1 1 12rem }
@media print { .toolbar { display: none } }
