.report { font-size: 0.85rem; font-variant-numeric: tabular-nums; line-height: 1.35; overflow-wrap: anywhere }
header { display: flex; align-items: end; justify-content: space-between; gap: 1rem; padding-bottom: 0.5rem; border-bottom: 2px solid }
h2, .course-grade b { display: block; font: 700 1.7rem / 1.2 var(--font-heading) }
.course-grade { flex: none; text-align: right }
.scale { margin: 0.5rem 0 0.9rem; color: var(--muted-foreground); font-size: 0.78rem }
.comment { margin-bottom: 0.9rem; padding-left: 0.8rem; border-left: 3px solid }
.comment h3 { font: 600 0.9rem var(--font-sans) }
.comment p { font-size: 0.95rem; white-space: pre-wrap }
.halves { display: grid; grid-template-columns: minmax(0, 5fr) minmax(0, 3fr); align-items: start; gap: 1.5rem }
.forecasts { display: grid; gap: 0.9rem }

/* The panel cuts a long name short, and tells the teacher what to add. Neither suits a parent. */
.forecasts :global(.goal ul) { grid-template-columns: 1fr }
.forecasts :global(.goal li) { white-space: normal }
.forecasts :global(.goal .hint) { display: none }
/* A score needed mustn't be taken for the grade. */
.forecasts :global(.goal .answer strong) { font-size: 1.15rem }

@media screen and (width < 44rem) {
  .halves { grid-template-columns: minmax(0, 1fr) }
}
