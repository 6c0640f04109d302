.dates { position: relative; height: 1.25rem; color: var(--muted-foreground); font-size: .75rem }
.dates span { position: absolute; translate: -50%; white-space: nowrap }
.track { position: relative; display: grid; gap: 3px; align-content: center; min-height: 3.75rem; padding-block: .5rem }
.rule { position: absolute; inset-block: 0; border-left: 1px solid var(--border) }

.band { position: absolute; inset-block: 0; background: color-mix(in srgb, var(--blossom) 9%, transparent) }
.bar { position: relative; display: block; height: 9px; border-radius: 5px; background: var(--fill) }
.bar.is-too_wide, .key-bar.is-too_wide { box-shadow: inset 0 0 0 1px var(--blossom) }
.bar.no-beginning { mask-image: linear-gradient(to right, transparent, black min(50%, 5rem)) }
.bar.no-end { mask-image: linear-gradient(to left, transparent, black min(50%, 5rem)) }
.bar.no-beginning.no-end { mask-image: none; opacity: .6 }
.loss-mark { position: relative; display: block; width: 11px; height: 11px; translate: -50%; border: 2px solid var(--fill); border-radius: 3px; background: var(--fill) }
.loss-mark.unseen { background: none }
.after-loss { position: absolute; inset-block: 0; right: 0 }
.after-loss, .key-loss { border-left: 2px solid var(--fill); background: color-mix(in srgb, var(--fill) 18%, transparent) }

.dot { position: absolute; bottom: .4rem; translate: -50% }
.dot, .key-dot { width: 14px; height: 14px; border: 1px solid #8888; border-radius: 50%; background: var(--fill) }
.dot.is-flowering { top: .4rem }

.key { display: flex; flex-wrap: wrap; gap: .35rem 1rem; padding: 0; font-size: .8rem; list-style: none }
.key li { display: flex; gap: .4rem; align-items: center }
.key-bar { width: 1.5rem; height: 9px; border-radius: 5px; background: var(--fill) }
.key-loss { width: 1.5rem; height: 14px }
