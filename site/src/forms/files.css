.choices { display: grid; gap: 0.6rem }
.choices :global(button) { width: 100%; min-height: 2.5rem }
p { margin-bottom: 0.3rem }
