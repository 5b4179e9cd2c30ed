// The near champions, and who would have reigned longest without each rival.
import fields
import extra/data_table
import ./explore
import ./inks { Performer }
import ./rules/right_to_left { isolated }
import ./rules/rivals { Rivalry, WhatIf, longest_reign, near_champions, rivalries }
import ./shown
import ./store
import ./words

live all_rivalries = rivalries(shown.attempts, shown.event.goal, store.closing.day_number())
live hidden = near_champions(@all_rivalries)

// An invitation to try the most striking case.
pub view Teaser() {
  what_if = @hidden.first() else return

  <div class="teaser">
    <p>{story(what_if)}</p>
    <button class="small" on.click={explore.show_without(what_if.rival)}>"Show me"</button>
  </div>
}

fn story(what_if: WhatIf) -> Text {
  standing = what_if.standing
  ending = if standing.gain() == 0 {
    ", just as they did"
  } else if standing.real_days == 0 {
    " instead of none"
  } else {
    " instead of {standing.real_days.with_commas()}"
  }

  "Without {isolated(what_if.rival)}, {isolated(standing.performer)} would have reigned for {words.days(standing.days)}{ending}."
}

pub view NearChampions() {
  var shows_all = false
  live listed = if @shows_all { @hidden.size } else { min(@hidden.size, 4) }

  <section class="chapter">
    <hgroup>
      <h2>"The near champions"</h2>
      <p>
        if @hidden.is_empty() {
          "Nobody has lost more days to one rival than they held the record for."
        } else {
          "Each lost more days to one rival than they ever held the record for."
        }
      </p>
    </hgroup>
    <div class="cards">
      for what_if in @hidden[..@listed] key what_if.standing.performer { <Card what_if={what_if}/> }
    </div>
    if @listed < @hidden.size {
      <button on.click={@shows_all = true}>"Show all {@hidden.size}"</button>
    }
  </section>
}

view Card(what_if: WhatIf) {
  live standing = what_if.standing

  <button
    class="plain panel near ink-{inks.of(@standing.performer)}"
    on.click={explore.show_without(what_if.rival)}
  >
    <span class="who"><bdi>{@standing.performer}</bdi></span>
    <span class="lost">"+{words.days(@standing.gain())}"</span>
    <span class="might-have">
      <span style.width="{@standing.real_days * 100 / @standing.days}%"></span>
    </span>
    <span class="story">{story(what_if)}</span>
    <span class="invitation">"See it on the mountain ↑"</span>
  </button>
}

pub data RivalRow { rival: Text, successor: Text?, days: Int?, gainer: Text?, gain: Int? }
pub RivalRow is fields.Fields

fn rival_row(rivalry: Rivalry) -> RivalRow {
  longest = longest_reign([rivalry], shown.event.goal).map(what_if => what_if.standing)
  gainer = rivalry.greatest_gain()
  RivalRow {
    rival: rivalry.rival.performer,
    successor: longest?.performer,
    days: longest?.days,
    gainer: gainer?.performer,
    gain: gainer?.gain(),
  }
}

pub view Rivals() {
  live columns = [
    data_table.column("rival", "Without"),
    data_table.column("successor", "Longest reign"),
    data_table.column("days", "Days"),
    data_table.column("gainer", "Gains most"),
    data_table.column("gain", "Days gained"),
    data_table.actions_column("Show", width: 90),
  ]
  live table = data_table.table(@all_rivalries.map(rival_row), row => row.rival, @columns)

  if longest_reign(@all_rivalries, shown.event.goal) is some(longest) {
    <p class="verdict"><strong>"The longest of all. "</strong>{story(longest)}</p>
  }
  <data_table.Table table={@table} label="Rivals" empty="There are no champions yet.">
    view cell(row, field) {
      match field {
        "rival" => <Performer name={row.rival}/>
        "successor" => if row.successor is some(name) { <Performer name={name}/> } else { "Nobody" }
        "gainer" => if row.gainer is some(name) { <Performer name={name}/> } else { "Nobody" }
        "actions" => <button
          class="ghost small"
          aria-label="Show the mountain without {row.rival}"
          on.click={explore.show_without(row.rival)}
        >
          "Show"
        </button>
        "days" => "{row.days?.with_commas() else ""}"
        else => "{row.gain?.with_commas() else ""}"
      }
    }
  </data_table.Table>
  if @all_rivalries.size > 10 { <data_table.Footer table={@table}/> }
}
