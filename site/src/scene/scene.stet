// The picture: terraces of records that rise out of a mist of attempts.
import ../explore
import ../replay
import ../rules/reigns { Stair }
import ../shown
import ../store
import ./dots { Dot, place_dots }
import ./frame { Frame, left_margin }
import ./holders { Ribbon, Treads }
import ./pointing { PointedDot }

// Text isn't measured, so this is a generous guess.
const digit_width = 7.7

var window_width = Window.size().0

// These fit the frame, and get a dot unless they're sitting out.
live drawn = shown.attempts.filter(attempt => attempt.date <= store.closing)

// The picture is scaled to fit its box. Drawing it at about that size keeps its text readable.
live width = if @window_width > 1000 {
  min(@window_width, 1440) - 370
} else {
  max(@window_width - 26, 280)
}

live frame = Frame.around(@drawn, shown.event.goal, store.closing.day_number(), F64(@width))

// Puffs shrink as they multiply, or the mist would be a white sheet.
live puff_radius = min((@frame.width * @frame.height / F64(@drawn.size + 1)).sqrt() * 1.35, 80.0)

live dot_radius = if @puff_radius < 35.0 { 1.2 } else { 2.0 }
live dots = place_dots(@drawn, explore.mountain, @frame)

task follow_the_window {
  loop {
    await Window.wait_for(["resize"])
    @window_width = Window.size().0
  }
}

pub view Scene() {
  <svg
    class="scene"
    class.crowded={explore.is_crowded}
    viewBox="0 0 {@frame.width} {@frame.height}"
    role="img"
    aria-label="The mountain of records"
    on.pointerover={pointing.follow(event, @frame)}
    on.pointermove={pointing.follow(event, @frame)}
    on.pointerleave={pointing.leave()}
  >
    <Paints/>
    <Stars/>
    <Grid/>
    for depth, stairs in explore.staircases key depth {
      <Terrace depth={depth} stairs={stairs}/>
    }
    <path class="valley" d={@frame.rock(explore.next_staircase)}/>
    <rect class="fog" y={@frame.height - 150.0} width={@frame.width} height="151"/>
    <g class="attempts"><Attempts/></g>
    <DateAxis/>
    <Treads frame={@frame}/>
    <ScoreAxis/>
    <PointedDot layers={@dots} radius={@dot_radius} frame={@frame}/>
  </svg>
  <Ribbon frame={@frame} stairs={explore.real_stairs} title={ribbon_title("As it happened")}/>
  if explore.is_imagined {
    <Ribbon frame={@frame} stairs={explore.stairs} title={ribbon_title(explore.premise)}/>
  }
}

fn ribbon_title(premise: Str) -> Text {
  if explore.depth == 0 { premise } else { "Terrace {explore.depth + 1} · {premise}" }
}

view Paints() {
  <defs>
    <radialGradient id="puff">
      <stop offset="0" stop-color="#fff" stop-opacity="0.2"/>
      <stop offset="0.5" stop-color="#e4ecff" stop-opacity="0.08"/>
      <stop offset="1" stop-color="#e4ecff" stop-opacity="0"/>
    </radialGradient>
    <linearGradient id="fog" x2="0" y2="1">
      <stop offset="0" stop-color="#141a33" stop-opacity="0"/>
      <stop offset="0.9" stop-color="#141a33"/>
    </linearGradient>
  </defs>
}

// Stepping by irrational shares scatters the stars without a pattern.
view Stars() {
  <g class="stars">
    for i in 1..=46 {
      (across, down) = (F64(i * i) * 0.618034, F64(i) * 0.414214)
      <circle
        cx={(across - across.floor()) * @frame.width}
        cy={(down - down.floor()).pow(2.0) * 220.0}
        r={0.5 + F64(i % 3) * 0.25}
      />
    }
  </g>
}

// The terraces go from gold at the summit, through rose and violet, to the blue of the valley.
view Terrace(depth: Size, stairs: [Stair]) {
  live descent = (F64(depth) / F64(max(explore.raised, 6))).pow(0.8)

  <g class="terrace" class.peeled={depth < explore.depth}>
    <path class="shade" d={@frame.outline(stairs)}/>
    <path
      class="rock"
      d={@frame.rock(stairs)}
      fill="oklch({0.8 - 0.5 * @descent} {0.135 - 0.06 * @descent} {430.0 - 185.0 * @descent})"
    />
    <path class="edge" d={@frame.outline(stairs)}/>
  </g>
}

view Attempts() {
  for depth, layer in @dots key depth {
    <g>
      for dot in layer key dot.attempt.id { <Droplet dot={dot}/> }
    </g>
  }
}

// An attempt is mist until its layer is raised and its day has come.
view Droplet(dot: Dot) {
  live is_mist = dot.depth >= explore.raised or dot.attempt.day() > replay.day

  <g class="attempt" class.mist={@is_mist} transform="translate({dot.x} {dot.y})">
    <ellipse rx={@puff_radius} ry={@puff_radius * 0.42}/>
    <circle r={@dot_radius}/>
  </g>
}

view Grid() {
  <g class="grid">
    for i, tick in @frame.score_ticks() key i {
      <line x1={left_margin} x2={@frame.right()} y1={tick.at} y2={tick.at}/>
    }
  </g>
}

view ScoreAxis() {
  <g class="axis scores">
    for i, tick in @frame.score_ticks() key i {
      // A mark that's too long for the margin runs on into the picture.
      right = max(left_margin - 7.0, F64(tick.label.size) * digit_width)
      <text x={right} y={tick.at + 4.0}>{tick.label}</text>
    }
  </g>
}

view DateAxis() {
  <g class="axis dates">
    for i, tick in @frame.date_ticks() key i {
      <line x1={tick.at} x2={tick.at} y1={@frame.height - 6.0} y2={@frame.height}/>
      <text x={tick.at} y={@frame.height - 11.0}>{tick.label}</text>
    }
  </g>
}
