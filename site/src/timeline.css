.month-scale, .timeline { display: grid; grid-auto-flow: column; grid-auto-columns: minmax(0, 1fr) }
.month-scale { align-items: end; color: var(--muted-foreground); font-size: .72rem; line-height: 1.2; text-align: center }
.month-scale b { display: flex; justify-content: center; color: var(--foreground) }

.timeline { position: relative; height: 1.375rem }
.month { margin-inline-end: 1px; border-radius: 2px; background: var(--paper) }
.suits { background: color-mix(in srgb, var(--tint) 55%, var(--background)) }
.timeline :is(.past, .rest, .not-due, .earliest) { position: absolute }
.past { inset-block: 0; left: 0; background: var(--background); opacity: .65 }
.rest { inset-block: 0; background: repeating-linear-gradient(135deg, var(--rest) 0 2px, transparent 2px 6px) }
/* A line, and not a band like a rest, so that both can be seen where they overlap. */
.not-due { background: linear-gradient(var(--foreground) 0 0) center / 100% 2px no-repeat }
.timeline .not-due { inset-block: 0 }
.earliest { width: .875rem; height: .875rem; border: 2px solid var(--background); border-radius: 50%; background: var(--foreground) }
.timeline .earliest { top: 50%; translate: -50% -50% }

.timeline-key { display: flex; flex-wrap: wrap; gap: .25rem 1rem; margin: 0; color: var(--muted-foreground); font-size: .8rem }
.timeline-key span { display: flex; align-items: center; gap: .375rem }
.timeline-key i { width: .875rem; height: .875rem }
.key-season { border-radius: 2px; background: color-mix(in srgb, var(--primary) 55%, var(--background)) }
