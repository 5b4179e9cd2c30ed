.reign { cursor: pointer; animation: condense 0.8s }
.reach { fill: transparent }
.tread { fill: var(--ink); stroke: var(--night); pointer-events: fill }
.reign:hover .tread { stroke: #fff; stroke-width: 1.5 }

.ghost-line { fill: none; stroke: #fff; stroke-opacity: 0.6; stroke-width: 1.5; stroke-dasharray: 3 5 }

.holder {
  fill: #fff;
  font-size: 12.5px;
  font-weight: 600;
  text-anchor: end;
  stroke: #171c40;
  stroke-width: 3;
  stroke-linejoin: round;
  paint-order: stroke;
  animation: condense 0.8s;
}

.hat { fill: #f4ead8 }
.band { fill: #d8433f }
.stick { stroke: #d9b98a; stroke-width: 2; stroke-linecap: round }
.hat, .holder, .ghost-line { pointer-events: none }

.ribbon { display: block; width: 100% }
.ribbon text { fill: var(--muted-foreground); font-size: 12px }

@keyframes condense {
  from { opacity: 0 }
}
