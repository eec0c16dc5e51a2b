.sheet {
  --student-width: 10.5rem;
  --grade-width: 7rem;
  --work-width: 4.6rem;
  position: relative;
  flex: 1;
  min-height: 0;
  overflow: auto;
  background: var(--paper);
  /* A cell that's scrolled to has to clear the frozen edges. */
  scroll-padding: 6rem 1rem 2.5rem calc(var(--student-width) + var(--grade-width) + 1rem);
}

table {
  width: max-content;
  border-collapse: separate;
  border-spacing: 0;
  outline: none;
  font-variant-numeric: tabular-nums;
  user-select: none;
}

th, td {
  height: 2rem;
  padding: 0;
  border: solid var(--rule);
  border-width: 0 1px 1px 0;
  background-color: var(--row, var(--paper));
  color: var(--foreground);
  text-align: center;
  vertical-align: middle;
  white-space: nowrap;
}
tbody tr:nth-child(even) { --row: var(--stripe) }
.opens-category { border-left: 1px solid var(--strong-rule) }

/* The headings, the names, the grades and the averages stay in view. */
thead, tfoot { --row: var(--margin); position: sticky; z-index: 3 }
thead { top: 0 }
tfoot { bottom: 0; font-size: 0.78rem }
tfoot :is(th, td) { border-top: 1px solid var(--strong-rule); color: var(--muted-foreground) }
.student, .grade { position: sticky; z-index: 2; padding: 0 0.6rem }
.student {
  left: 0;
  min-width: var(--student-width);
  max-width: var(--student-width);
  padding-left: 1rem;
  overflow: hidden;
  font-size: inherit;
  font-weight: 500;
  text-align: left;
  text-overflow: ellipsis;
}
.grade {
  left: var(--student-width);
  min-width: var(--grade-width);
  text-align: right;
}
thead :is(.student, .grade) { padding-bottom: 0.45rem; font-size: 0.8rem; font-weight: 600; vertical-align: bottom }
thead :is(.student, .grade, .work) { border-bottom-color: var(--strong-rule) }

.percent { margin-right: 0.2rem }

.legend { position: sticky; left: 0; z-index: 2; height: 1.75rem; padding-left: 1rem; color: var(--muted-foreground); font-size: 0.75rem; text-align: left }
.legend .dropped { padding: 0.15rem 0.4rem; border: 1px solid var(--rule); background-color: var(--paper) }
.legend, .grade { border-right: 3px double light-dark(#dd9a8f, #7c4a43) }

/* A long category name mustn't widen its columns. It slides along to stay in view. */
.band { height: 1.75rem; background: var(--tint); color: var(--ink); font-size: 0.78rem; font-weight: 400 }
.band div { display: flex; min-width: 9rem; contain: inline-size }
.band span {
  position: sticky;
  left: calc(var(--student-width) + var(--grade-width));
  padding: 0 0.6rem;
  overflow: hidden;
  text-overflow: ellipsis;
}
/* This has a line of its own, since a narrow category would cut it off the end of the first. */
.band small { display: block; color: inherit; font-size: 0.7rem }
.band div:has(small) { min-width: 10rem; padding-block: 0.15rem; line-height: 1.15; text-align: left }

.work { height: 3.5rem; min-width: var(--work-width); max-width: var(--work-width); font-size: 0.75rem; font-weight: 500; line-height: 1.2; white-space: normal }
.work button { display: grid; align-content: center; gap: 0; width: 100%; height: 3.4rem; padding: 0 0.2rem; border-radius: 0; text-align: center; cursor: pointer }
.work:hover { --row: var(--accent) }
.work span { display: -webkit-box; overflow: hidden; overflow-wrap: anywhere; -webkit-box-orient: vertical; -webkit-line-clamp: 2 }
.work small { color: var(--muted-foreground); font-size: inherit; font-weight: 400 }

.mark { cursor: cell }
.points + .tag { margin-left: 0.25rem }
.dropped { background-image: repeating-linear-gradient(135deg, transparent 0 5px, var(--rule) 5px 6px) }
.dropped .points { color: var(--muted-foreground); text-decoration: line-through color-mix(in srgb, var(--destructive) 65%, transparent) 1px }
.dropped .missing { background: var(--destructive-soft); color: var(--destructive); text-decoration: line-through }

/* Extra credit may be a slip. It's magenta, since red is for M and amber for L. */
.extra .points { padding: 0.1em 0.3em; border-radius: 0.3em; background: light-dark(#b5179e, #f58ae3); color: var(--paper); font-weight: 700; text-decoration-color: currentColor }

/* The cursor, and its row and column. */
tbody tr.current, .work.current { --row: light-dark(#e4f1e4, #21332a) }
tr.current .student { box-shadow: inset 3px 0 var(--primary); font-weight: 700 }
.work.current { box-shadow: inset 0 -3px var(--primary) }
.mark[aria-selected="true"] { --row: light-dark(#cde6d3, #2a4a39) }
.mark.current { --row: var(--paper); position: relative; box-shadow: inset 0 0 0 2px var(--primary-text) }

input {
  position: absolute;
  inset: 0;
  width: 100%;
  height: 100%;
  min-height: 0;
  padding: 0;
  border: 2px solid var(--primary-text);
  border-radius: 0;
  outline: none;
  background: var(--paper);
  font-weight: 700;
  text-align: center;
}
input[aria-invalid="true"] { border-color: var(--destructive); background: var(--destructive-soft) }

/* A contrast theme takes away backgrounds and shadows, so these use its own colors. */
@media (forced-colors: active) {
  .mark.current { outline: 3px solid Highlight; outline-offset: -3px }
  .mark[aria-selected="true"]:not(.current) { forced-color-adjust: none; border-color: Canvas; background: Highlight }
  .mark[aria-selected="true"]:not(.current) :is(.points, .tag) { background: none; color: HighlightText; text-decoration-color: currentColor }
  .extra .points { outline: 2px solid }
}

/* A phone has room for the letter alone. The percentage is in the student's panel. */
@media (width < 36rem) {
  .sheet { --student-width: 7.25rem; --grade-width: 3rem; --work-width: 4.25rem }
  .student, .legend { padding-inline: 0.5rem 0.2rem; font-size: 0.8rem }
  .grade { padding-inline: 0; text-align: center }
  .percent { display: none }
  .mark { height: 2.5rem }
}
