ul { margin: 0; padding: 0; list-style: none; font-variant-numeric: tabular-nums; }
li { margin: 0; }

.sequence li { display: grid; grid-template-columns: 5.2rem 1fr 2.4rem; font-size: 0.8rem; line-height: 1.2rem; }
.sequence div { position: relative; }
.sequence i { position: absolute; top: 0.4rem; bottom: 0.4rem; border-radius: 1rem; background: var(--ingredient); opacity: 0.35; transition: opacity 0.6s; }
.sequence .in-range:not(.absent) i { opacity: 1; }
.sequence b { position: absolute; top: 0; bottom: 0; width: 1px; background: white; transition: left 0.25s linear; }
.absent { color: #8a847d; }
.share { text-align: right; }

.leftovers { display: flex; gap: 0.25rem; font-size: 0.65rem; white-space: nowrap; }
.leftovers li { flex: 1; }
.leftovers div { height: 0.4rem; margin-bottom: 0.15rem; overflow: hidden; border-radius: 1rem; background: #2a2729; }
.leftovers i { display: block; height: 100%; background: var(--ingredient); transition: width 0.25s linear; }
