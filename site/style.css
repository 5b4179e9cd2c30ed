@import "stet/look";

@palette { color: #f2b661 }

/* The page is always dark on a screen. The light colors are for paper. */
:root, .dark {
  --night: light-dark(#fff, #141a33);
  --gold: light-dark(#8a5a00, #f6c777);
  --background: light-dark(#fff, #0c1024);
  --foreground: light-dark(#141a33, #eef0fb);
  --card: var(--night);
  --popover: light-dark(#fff, #1c2344);
  --muted: light-dark(#f6f7fc, #1c2344);
  --accent: light-dark(#f6f7fc, #232a4f);
  --secondary: light-dark(#f6f7fc, #232a4f);
  --muted-foreground: light-dark(#4d5578, #a9b1d6);
  --border: light-dark(#dcdfee, #2a3259);
  --input: #707aa8;
  --primary: #f6c777;
  --primary-foreground: #24170a;
  --font-heading: "Iowan Old Style", "Palatino Linotype", Palatino, Georgia, "Liberation Serif", serif;
}

main {
  display: grid;
  grid-template-columns: minmax(0, 1fr);
  gap: 20px;
  max-width: 1440px;
  margin: 0 auto;
  padding: 20px 24px 56px;
}

h1 { font-size: clamp(1.7rem, 4vw, 2.3rem); font-weight: 500; line-height: 1.15 }
h2 { margin: 0; font: 500 1.5rem / 1.2 var(--font-heading) }
h1, h2 { letter-spacing: 0 }
p { margin-bottom: 0 }

.masthead { display: flex; flex-wrap: wrap; gap: 12px; align-items: center; justify-content: space-between }

.panel { background: var(--night); border: 1px solid var(--border); border-radius: 14px }
.chapter, .book { display: grid; grid-template-columns: minmax(0, 1fr); gap: 14px; align-content: start }
.chapter { margin-top: 16px }
.chapter > button { justify-self: center }
.chapter p, .near { overflow-wrap: anywhere }
.book { min-height: 24rem }
.house-rules { padding-top: 20px; color: var(--muted-foreground) }
.house-rules strong { display: block; color: var(--foreground) }
.picture { overflow: hidden }
.clear-sky { display: grid; gap: 14px; place-content: center; justify-items: center; min-height: 420px; padding: 24px; background: linear-gradient(#101637, #3a3568); text-align: center }

/* A tip that took the pointer would go on naming its own attempt over the dots that it covers. */
.over-dots { pointer-events: none }

/* src/scene/scene.stet estimates the picture's width from these sizes. */
.stage { display: grid; grid-template-columns: minmax(0, 1fr) 304px; gap: 16px }

@media (width <= 1000px) {
  main { padding-inline: 12px }
  .stage { grid-template-columns: minmax(0, 1fr) }
}

@media (width <= 440px) {
  .masthead .row { gap: 2px; justify-content: space-between; width: 100% }
  .masthead button:not(.icon) { padding-inline: 8px }
}

@media (prefers-reduced-motion: reduce) {
  * { animation: none !important; transition: none !important }
}

/* Each performer has one of these colors, which src/inks.stet deals out. */
.ink-0 { --ink: #7cc4ff }
.ink-1 { --ink: #ff9ec7 }
.ink-2 { --ink: #b6e36b }
.ink-3 { --ink: #e2c3a0 }
.ink-4 { --ink: #5fe3cf }
.ink-5 { --ink: #ff6f61 }
.ink-6 { --ink: #9aa5ff }
.ink-7 { --ink: #ffe66b }
.ink-8 { --ink: #d79bff }
.ink-9 { --ink: #ffab5e }
.ink-10 { --ink: #e9f3ff }
.ink-11 { --ink: #58c97b }

.performer { overflow: hidden; text-overflow: ellipsis }
.performer::before {
  content: "";
  display: inline-block;
  width: 0.6em;
  height: 0.6em;
  margin-inline-end: 0.45em;
  border-radius: 50%;
  background: var(--ink);
}

/* On one line, a long name would push its row's buttons off the screen. */
.book .performer { white-space: normal; overflow-wrap: anywhere }

.gain { color: #8ce8b0; font-size: 0.85rem }
.gain.loss { color: #ffa59c }

.source { display: grid; gap: 8px; justify-items: start }
.source textarea { width: 100%; min-height: 8rem; max-height: 30vh; font-family: ui-monospace, monospace }
.reading, .losses { overflow-wrap: anywhere }
