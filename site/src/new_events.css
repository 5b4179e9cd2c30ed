.new-events { display: grid; gap: 6px }
h3 { margin: 0; font-size: 1rem }
ul { display: grid; gap: 6px; margin: 0; padding: 0; list-style: none }
li { display: flex; flex-wrap: wrap; gap: 4px 8px; align-items: center }
.title { flex: 1 1 10rem; overflow-wrap: anywhere }
input { width: 5rem }
select { width: auto }

@media (width <= 440px) {
  .title { flex-basis: 100% }
}
