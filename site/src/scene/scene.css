.scene {
  display: block;
  width: 100%;
  background:
    radial-gradient(ellipse 70% 75% at 80% 35%, #7a4a7a88, transparent),
    linear-gradient(#101637, #2c3265 70%);
  print-color-adjust: exact;
  user-select: none;
}

.stars { fill: #ffe9c2; opacity: 0.3 }
.valley { fill: #262c5c; filter: blur(9px) }
.fog { fill: url(#fog); pointer-events: none }

.axis { pointer-events: none }
.axis text { fill: #b9c1e4; font-size: 12px }
.scores text { text-anchor: end; stroke: #171c40; stroke-width: 3; stroke-linejoin: round; paint-order: stroke }
.grid line { stroke: #ffffff14 }
.dates text { text-anchor: middle }
.dates line { stroke: #ffffff55 }

.terrace { animation: rise 0.7s ease-out }
.shade { fill: none; stroke: #1a0f3026; stroke-width: 7; stroke-linejoin: round }
.rock { transition: fill 0.7s, opacity 0.7s, translate 0.7s }
.edge { fill: none; stroke: #fff; stroke-opacity: 0.35 }
.peeled .rock { opacity: 0; translate: 0 -40px }
.peeled .shade { display: none }
.peeled .edge { stroke: var(--gold); stroke-opacity: 0.22 }

.attempts { pointer-events: none }
.attempt ellipse { fill: url(#puff); scale: 0; transition: scale 0.7s }
.attempt circle { fill: #fff; fill-opacity: 0.5 }
.mist ellipse { scale: 1 }
.mist circle { fill-opacity: 0.7 }

/* Thousands of small animations at once would stall the page. */
.scene.crowded * { animation: none; transition: none }

@keyframes rise {
  from { opacity: 0; translate: 0 26px }
}
