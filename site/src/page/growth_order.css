h2 { align-items: center; margin-bottom: 0.4rem; }
h3 { margin: 1rem 0 0.3rem; font-size: 1.1rem; font-weight: 500; }
ol, ul { margin: 0; padding: 0; list-style: none; }

/* The margins leave room for the first and last labels, which are centered on the scale's ends. */
.bars, .scale { margin: 0 0.8rem; font-variant-numeric: tabular-nums; }
.bars li { display: grid; grid-template-columns: 1fr auto; align-items: baseline; margin: 0.4rem 0 0; }
.bars div { position: relative; grid-column: span 2; height: 1rem; background-color: #0d0c0f; background-image: linear-gradient(to right, #57524d 1px, transparent 1px); box-shadow: 1px 0 #57524d; }
.bars i { position: absolute; top: 0.2rem; bottom: 0.2rem; min-width: 2px; border-radius: 2px; background: var(--mineral); }
.scale { position: relative; height: 1.3rem; font-size: 0.8rem; }
.scale span { position: absolute; top: 0.2rem; translate: -50%; }
.unit { text-align: center; }

/* The range chart colors a mineral by its key ingredient, which four of them share. */
.olivine { --mineral: #b9d94a; }
.augite { --mineral: #62bdf0; }
.hornblende { --mineral: #3fae7c; }
.biotite { --mineral: #c9793d; }
.plagioclase { --mineral: #f0cf65; }
.microcline { --mineral: #f58f9f; }
.muscovite { --mineral: #c3a2f2; }
.quartz { --mineral: #dfe3ea; }
