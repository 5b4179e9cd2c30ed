// The controls under the picture, for time and for peeling.
import icons { Icon }
import ./explore
import ./replay
import ./words

pub view Timeline() {
  live has_no_past = replay.first_day == replay.last_day

  <div class="timeline">
    <button
      class="ghost icon small"
      aria-label={if replay.play.running { "Pause" } else { "Replay history" }}
      data-tip={if replay.play.running { "Pause" } else { "Replay history" }}
      disabled={@has_no_past}
      on.click={if replay.play.running { replay.play.stop() } else { replay.play() }}
    >
      <Icon name={if replay.play.running { icons.pause } else { icons.play }}/>
    </button>
    <input
      type="range"
      aria-label="Day shown"
      aria-valuetext={words.date(replay.day)}
      min={replay.first_day}
      max={replay.last_day}
      disabled={@has_no_past}
      value={replay.day}
      on.input={replay.wind_to(value)}
    />
  </div>
}

pub view Peeler() {
  <div class="peeler">
    <div class="row">
      <button class="primary" disabled={not explore.can_peel} on.click={explore.peel_one()}>
        <Icon name={icons.layers}/>"Peel a layer"
      </button>
      <button disabled={explore.depth == 0} on.click={explore.put_one_back()}>
        "Put one back"
      </button>
    </div>
    <div class="row">
      <span class="raised">
        "{explore.raised} of {explore.layer_count.with_noun("terrace", "terraces")}"
      </span>
      <input
        type="range"
        aria-label="Terraces raised"
        min="1"
        max={max(explore.layer_count, 1)}
        disabled={explore.layer_count < 2}
        value={max(explore.raised, 1)}
        on.input={explore.raise_to(value)}
      />
      <button
        class="whole"
        disabled={explore.layer_count < 2}
        on.click={if explore.is_whole { explore.raise_to(1) } else { explore.raise_all() }}
      >
        <Icon name={if explore.is_whole { icons.cloud_fog } else { icons.mountain }}/>
        if explore.is_whole { "Back to the mist" } else { "Raise the mountain" }
      </button>
    </div>
  </div>
}
