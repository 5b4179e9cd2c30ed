// The standings beside the mountain, where champions are sat out and brought back.
import icons { Icon }
import ./bench
import ./explore
import ./inks { Performer }
import ./replay
import ./rules/standings { Standing, standings }
import ./what_ifs { Teaser }
import ./words

live ranking = standings(explore.stairs, explore.real_stairs)
live most_days = max(@ranking.first()?.days else 0, 1)

pub view Board() {
  <aside class="panel board" aria-label="Standings" tabindex="-1">
    <hgroup>
      <h2>
        if explore.depth == 0 { "Days as champion" } else { "Days on terrace {explore.depth + 1}" }
      </h2>
      <p>"{explore.premise}, up to {words.date(replay.day)}"</p>
    </hgroup>
    if explore.is_imagined { <Bench/> }
    <ol class="standings">
      for standing in @ranking { <Place standing={standing}/> }
    </ol>
    <p class="hint">
      if @ranking.is_empty() {
        "Nobody holds a record."
      } else {
        "Sit someone out, or click their stair, to see who was hidden beneath."
      }
    </p>
    if not explore.is_imagined and replay.day == replay.last_day { <Teaser/> }
  </aside>
}

view Place(standing: Standing) {
  <li class="ink-{inks.of(standing.performer)}">
    <span class="name"><bdi>{standing.performer}</bdi></span>
    <span class="figures">
      if standing.gain() != 0 {
        <span class="gain" class.loss={standing.gain() < 0}>{words.signed(standing.gain())}</span>
      }
      <span class="days">{standing.days.with_commas()}</span>
    </span>
    <button
      class="ghost icon small"
      aria-label="Sit out {standing.performer}"
      data-tip="Sit out"
      on.click={bench.sit_out(standing.performer)}
    >
      <Icon name={icons.user_minus}/>
    </button>
    <span class="bar" style.width="{standing.days * 100 / @most_days}%"></span>
  </li>
}

view Bench() {
  <div class="bench">
    for name in explore.absent {
      <button class="small" aria-label="Bring back {name}" on.click={bench.bring_back(name)}>
        "Bring back" <Performer name={name}/>
      </button>
    }
    if explore.absent.size > 1 {
      <button class="small" on.click={bench.bring_everyone_back()}>"Bring back everyone"</button>
    }
  </div>
}
