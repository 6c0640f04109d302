.trial-nav { display: flex; gap: 2px; padding: 3px; border-radius: calc(var(--radius) + 3px); background: var(--muted) }
.trial-nav a { position: relative; display: flex; gap: .4rem; align-items: center; padding: .45rem .8rem; border-radius: var(--radius); color: var(--muted-foreground); font-weight: 500; text-decoration: none }
.trial-nav a:hover { color: var(--foreground) }
.trial-nav a[aria-current] { background: var(--card); color: var(--primary-text); box-shadow: 0 1px 2px #0002 }
.count { min-width: 1.15rem; padding-inline: .3rem; border-radius: 1rem; background: #b8440f; color: #fff; font-size: .72rem; line-height: 1.15rem; text-align: center }
.status-label { display: inline-flex; gap: .4rem; align-items: center; white-space: nowrap }

/* In the field, the links are under the thumb. */
@media (max-width: 40rem) {
  .trial-nav { position: fixed; inset: auto 0 0; z-index: 5; padding-bottom: max(3px, env(safe-area-inset-bottom)); border-top: 1px solid var(--border); border-radius: 0 }
  .trial-nav a { flex: 1; flex-direction: column; gap: 2px; padding: .5rem 0; font-size: .75rem }
  .count { position: absolute; top: .2rem; left: calc(50% + .6rem) }
  .trial-nav :global(svg) { width: 1.25rem; height: 1.25rem }
}

@media print { .trial-nav { display: none } }
