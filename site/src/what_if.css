.card { --chart-height: 17rem }
.choices { display: grid; grid-template-columns: repeat(auto-fill, minmax(4.4rem, 1fr)); gap: .4rem; margin-top: .4rem }
.choices button {
  display: grid;
  gap: 0;
  align-content: start;
  justify-content: stretch;
  padding: .35rem .25rem;
  border: 1px solid var(--border);
  border-radius: var(--radius);
  text-align: center;
  font-variant-numeric: tabular-nums;
}
.choices .fewest { background: var(--success-soft); color: var(--success) }
.choices [aria-pressed=true] { border-color: var(--foreground); box-shadow: 0 0 0 1px var(--foreground) }
