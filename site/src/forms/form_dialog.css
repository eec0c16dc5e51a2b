.snug { width: 27rem }
.roomy { width: 42rem }
footer div { margin-right: auto }
