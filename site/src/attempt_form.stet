// The dialog in which an attempt is added or corrected.
import text_search
import time
import widgets/combobox
import widgets/dialog
import widgets/toasts
import ./calendar
import ./edits
import ./event_form { GoneWarning, is_gone }
import ./explore
import ./inks { Performer }
import ./rules/attempt { Attempt }
import ./rules/club { Entry, Event, max_attempts }
import ./rules/names { read_name }
import ./rules/right_to_left { isolated }
import ./rules/scores { plain_score, read_score }
import ./shown
import ./store
import ./words

type Job = add | correct(Attempt)

var job: Job? = none

// A meet's results are entered one after another, so the form remembers its date.
var last_date: time.Date? = none

pub fn begin_adding() { @job = :add }

pub fn begin_correcting(attempt: Attempt) { @job = :correct(attempt) }

pub view AttemptDialog() {
  match @job {
    some(:add) => <Form key={0} title="Add an attempt" original={none}/>
    some(:correct(attempt)) => <Form
      key={attempt.id}
      title="Correct an attempt"
      original={attempt}
    />
    none => {}
  }
}

view Form(title: Str, original: Attempt?) {
  var name: Text = original?.performer else ""
  var date: time.Date? = original?.date else (@last_date else calendar.today)
  var score: Text = original.map(attempt => plain_score(attempt.score)) else ""
  var event = shown.event
  var problem = ""
  live unit = (store.club.logbook.event(@event.id) else @event).unit

  fn save() {
    performer = read_name(@name) else {
      @problem = words.name_problem(@name, if_blank: "Say who made the attempt.")
      return
    }

    amount = read_score(@score.trim()) else {
      @problem = "A score is a number like 1500 or 9.58, with up to three decimals."
      return
    }

    day = @date else return
    refusal = submit(original, Entry { event: @event.id, performer, date: day, score: amount })
    @problem = if is_gone(@event) { "" } else { refusal else "" }
  }

  <dialog.AlertDialog aria-label={title} on.close={@job = none}>
    <form on.submit={save()}>
      <h2>{title}</h2>
      if original is not none and (shown.events.size > 1 or is_gone(@event)) {
        <EventField event={edit @event}/>
      } else if shown.events.size > 1 {
        <p class="muted">"In {isolated(@event.name)}."</p>
      }
      <label>
        "Performer"
        <combobox.Combobox
          text={@name}
          options={performers_like(@name)}
          on.input={@name = value}
          on.pick={@name = value}
        >
          view row(option) { <Performer name={option}/> }
        </combobox.Combobox>
      </label>
      <label>"Date" <input type="date" required value={edit @date}/></label>
      <label>
        if @unit.is_empty() { "Score" } else { "Score ({isolated(@unit)})" }
        <input inputmode="decimal" required value={edit @score}/>
      </label>
      <GoneWarning event={@event}/>
      if not @problem.is_empty() { <p class="alert danger" role="alert">{@problem}</p> }
      <footer>
        <button type="button" on.click={@job = none}>"Cancel"</button>
        <button class="primary">"Save"</button>
      </footer>
    </form>
  </dialog.AlertDialog>
}

view EventField(edit event: Event) {
  <label>
    "Event"
    <select value={@event.id} on.change={@event = store.club.logbook.event(value) else @event}>
      for one in shown.events { <option value={one.id}>{one.name}</option> }
      if is_gone(@event) {
        <option value={@event.id} disabled>{@event.name}</option>
      }
    </select>
  </label>
}

fn performers_like(typed: Str) -> List<Text> {
  var found = List<Text>()
  for name in Set.of(store.attempts.map(attempt => attempt.performer)) {
    if found.size < 6 and name != typed and text_search.contains(name, typed) { found.push(name) }
  }

  found
}

// Saves the entry and closes the dialog, or returns why it couldn't.
fn submit(original: Attempt?, entry: Entry) -> Text? {
  if original is some(attempt) {
    if not edits.correct(attempt, entry) { return "This attempt has been changed in another tab." }
  } else {
    if not edits.add([entry]) {
      return "The logbook is full, at {max_attempts.with_commas()} attempts."
    }

    if entry.event != shown.event.id { explore.show_event(entry.event) }
    toasts.show(news_of(store.attempts.last() else panic("an attempt was just added")))
  }

  @job = none
  if original is none { @last_date = entry.date }
  none
}

fn news_of(attempt: Attempt) -> Text {
  if attempt.date > store.closing {
    return "Added, but it’s after the closing date, so it isn’t counted."
  }

  depth = explore.real_mountain.find_where(layer => layer.attempts.has(attempt))
    else panic("every attempt is in a layer")
  if depth == 0 {
    "A record for {isolated(attempt.performer)}!"
  } else {
    "Not a record. It lands on terrace {depth + 1}."
  }
}
