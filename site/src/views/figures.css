.letter {
  display: inline-block;
  width: 2.3em;
  border-radius: 0.35em;
  background: var(--tint);
  color: var(--ink);
  font-weight: 700;
  line-height: 1.6;
  text-align: center;
}
