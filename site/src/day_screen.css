.day { max-width: 40rem }
textarea { min-height: 9rem; max-height: 50vh; font-variant-numeric: tabular-nums }
.wrong-lines { display: grid; gap: 0.4rem; margin: 0; padding: 0; list-style: none }
.lines > li { align-items: center }
.wrong-lines button { color: inherit; white-space: normal; text-align: start; text-decoration: underline }
