.calendar { --days-width: 52% }
ul { margin: 0; padding: 0; list-style: none }
li { display: grid; grid-template-columns: 1fr auto var(--days-width); gap: 0 1rem; align-items: center; padding-block: .125rem }

.weeks, .days { display: grid; grid-auto-flow: column; grid-auto-columns: 1fr; gap: 2px }
.weeks { width: var(--days-width); margin-inline-start: auto; margin-block-end: -.75rem; font-size: .8125rem; color: var(--muted-foreground) }
.weeks span { padding-inline-start: .375rem; border-inline-start: 1px solid var(--input) }

/* A closed day is striped as well as amber, for those who can't tell it from green. */
i { height: 1.5rem; border-radius: 3px; background: color-mix(in oklab, var(--success-mark) 32%, var(--background)); print-color-adjust: exact }
i.closed { background: repeating-linear-gradient(135deg, var(--warning-mark) 0 2px, var(--warning-soft) 2px 5px) }

.legend { display: flex; gap: .375rem; align-items: center }
.legend i { width: .875rem; height: .875rem; margin-inline-start: .5rem }

@media (width < 60rem) {
  .calendar { --days-width: 100% }
  li { grid-template-columns: 1fr auto; padding-block: .375rem }
  .weeks { margin-block-end: 0 }
  .days { grid-column: 1 / -1 }
}
