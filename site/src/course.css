figure { margin-inline: 0; padding-top: 1.25rem }

.plot { position: relative; height: 14rem; border: solid var(--border); border-width: 0 0 1px 1px }
.plot svg { position: relative; width: 100%; height: 100%; overflow: visible }
.limit { position: absolute; inset-inline: 0; padding-inline: 0.5rem; border-bottom: 1px solid }
.axis { display: flex; justify-content: space-between; margin-block: 0.25rem 0.5rem; color: var(--muted-foreground) }

polyline { fill: none; stroke: currentColor; stroke-width: 2; stroke-linecap: round; vector-effect: non-scaling-stroke }
.legend b { display: inline-block; width: 1.25rem; margin-inline-end: 0.4rem; vertical-align: middle }

.so-far { color: var(--used); stroke-width: 3.5; border-top: 3px solid }
.at-pace { color: var(--used); stroke-dasharray: 7 6; border-top: 2px dashed }
.at-pace.over { color: var(--over) }
.to-fit { color: var(--fits); stroke-dasharray: 1 5; border-top: 2px dotted }
