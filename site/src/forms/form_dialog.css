.snug { width: 27rem }
.roomy { width: 42rem }
footer div { margin-right: auto }

/* A question takes the place of the form that asks it, which keeps its fields and its focus. */
:is(.snug, .roomy):has(~ :global(.confirm[open])) { visibility: hidden }
