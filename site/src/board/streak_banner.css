.banner {
  display: flex;
  flex-wrap: wrap;
  align-items: center;
  justify-content: space-between;
  gap: 1rem 2rem;
  background: linear-gradient(110deg, var(--glow), var(--card) 70%);
}

.count { display: flex; align-items: center; gap: .75rem }
.flame { flex: none; width: 3rem; height: 3rem; color: var(--primary-text); fill: #ffb03a }
.length { flex: none; color: var(--primary-text); font: 700 3.75rem / 1 var(--font-heading); font-variant-numeric: lining-nums }
.unit { font-size: 1.125rem; font-weight: 650 }
.caption { color: var(--muted-foreground); font-size: .875rem }
.on-the-line .flame { fill: none }
.on-the-line .caption { color: var(--destructive); font-weight: 600 }

.recent { display: flex; flex: 0 1 34rem; justify-content: flex-end; margin: 0; padding: 0 }
.recent li { display: grid; width: calc(100% / 14); justify-items: center; gap: .25rem; margin: 0; color: var(--muted-foreground); font-size: .6875rem }
.recent [aria-current] { color: var(--foreground); font-weight: 700 }

/* A phone has room for one week. */
@media (max-width: 40rem) {
  .recent li { width: calc(100% / 7) }
  .recent li:nth-last-child(n + 8) { display: none }
}
