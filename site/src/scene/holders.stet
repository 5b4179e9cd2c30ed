// Who holds each stair of the chosen terrace, drawn on the mountain and as a ribbon beneath it.
import ../bench
import ../explore
import ../inks
import ../rules/reigns { Stair }
import ../shown
import ../words
import ./frame { Bar, Frame, left_margin }
import ./labels { labels }

pub view Treads(frame: Frame) {
  if explore.is_imagined {
    <path class="ghost-line" d={frame.outline(explore.real_stairs)}/>
  }
  for stair in explore.stairs key stair.attempt.id {
    <Reign stair={stair} tread={frame.tread(stair)}/>
  }
  for label in labels(explore.stairs, frame) {
    <text class="holder" x={label.right} y={label.y}>{label.text}</text>
  }
  if explore.stairs.last() is some(top) {
    <Hat x={frame.span(top).1 - 2.0} y={frame.y(top.attempt.score) - 3.0}/>
  }
}

pub view Ribbon(frame: Frame, stairs: [Stair], title: Str) {
  <svg class="ribbon" viewBox="0 0 {frame.width} 36" role="img" aria-label={title}>
    <text x={left_margin} y="15">{title}</text>
    for stair in stairs key stair.attempt.id {
      (from, to) = frame.span(stair)
      <Reign stair={stair} tread={Bar { x: from, y: 21.0, width: to - from, height: 12.0 }}/>
    }
  </svg>
}

// The standings have a button that does what a click here does, for those who use the keyboard.
view Reign(stair: Stair, tread: Bar) {
  reach = tread.reach()

  <g
    role="presentation"
    class="reign ink-{inks.of(stair.attempt.performer)}"
    data-tip="{words.describe(stair.attempt, shown.event.unit)} · {words.days(stair.days())}"
    on.click={bench.sit_out(stair.attempt.performer)}
  >
    <rect class="reach" x={reach.x} y={reach.y} width={reach.width} height={reach.height}/>
    <rect class="tread" x={tread.x} y={tread.y} width={tread.width} height={tread.height} rx="2"/>
  </g>
}

// The hat waits on its stick at the summit, like a flag.
view Hat(x: F64, y: F64) {
  <g class="hat" transform="translate({x} {y})">
    <path class="stick" d="M0 0L-3 -30"/>
    <g transform="translate(-3 -30) rotate(-16)">
      <path d="M-8 -1L-7 -12Q0 -15 7 -12L8 -1Z"/>
      <path class="band" d="M-8 -2L-7.7 -6H7.7L8 -2Z"/>
      <ellipse rx="14" ry="2.6"/>
    </g>
  </g>
}
