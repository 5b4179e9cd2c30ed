import icons { Icon }
import widgets/dialog
import widgets/tabs
import widgets/toasts
import widgets/tooltips
import ./attempt_form { AttemptDialog }
import ./board { Board }
import ./club_bar { Caption, ClubMenu }
import ./controls { Peeler, Timeline }
import ./event_bar { EventBar }
import ./import_form { ImportDialog }
import ./logbook { LogbookTable }
import ./record_board { RecordBoard }
import ./scene/pointing
import ./scene/scene { Scene }
import ./shown
import ./stairs_table { StairsTable }
import ./store
import ./undo_buttons { UndoButtons }
import ./unreadable { UnreadableWarning }
import ./what_ifs { NearChampions, Rivals }

// Only the functions that keep the undo history may save, so a later change can't go round them.
claim never uses Storage.set except [store.change, store.step_back, store.step_forward]

table Book | title: Str {
  rivals   | "Rivals"
  stairs   | "Stairs"
  logbook  | "Logbook"
  records  | "Record board"
}

view Page() {
  <main class="dark">
    <header class="masthead">
      <hgroup>
        <h1>"The Staircase of Records"</h1>
        <p>
          "Attempts hang as mist. Each new record becomes a stair, and lasts until it’s beaten."
        </p>
      </hgroup>
      <div class="row">
        <UndoButtons/>
        <ClubMenu/>
        <button on.click={attempt_form.begin_adding()}>
          <Icon name={icons.plus}/>"Add an attempt"
        </button>
      </div>
    </header>
    if store.is_unreadable { <UnreadableWarning/> }
    <div class="stage">
      <section id="picture" class="panel picture" aria-label="The mountain">
        <Caption/>
        <EventBar/>
        if shown.attempts.any(attempt => attempt.date <= store.closing) {
          <Scene/>
          <Timeline/>
          <Peeler/>
        } else {
          <ClearSky/>
        }
      </section>
      <Board/>
    </div>
    <NearChampions key={shown.event.id}/>
    <Books/>
    <HouseRules/>
    <AttemptDialog/>
    <ImportDialog/>
    <dialog.ConfirmDialog/>
    <toasts.ToastList/>
    <tooltips.Tooltips
      popup_class={if pointing.is_in_picture { "over-dots" } else { none }}
      delay={80ms}
    />
  </main>
}

view ClearSky() {
  <div class="clear-sky">
    <h2>"The sky is clear."</h2>
    if shown.attempts.is_empty() {
      <p>"Any dated scores will do, and the first one is sure to be a record."</p>
      <div class="row">
        <button class="primary" on.click={attempt_form.begin_adding()}>
          "Add the first attempt"
        </button>
        <button on.click={import_form.begin_importing()}>"Import scores"</button>
      </div>
    } else {
      <p>"Every attempt comes after the closing date."</p>
    }
  </div>
}

view Books() {
  var open = Book.rivals

  <section class="chapter">
    <h2>"The record books"</h2>
    <tabs.Tabs
      id="books"
      aria-label="Record books"
      items={Book.all}
      selected={@open}
      on.select={@open = value}
    >
      view label(book) { {book.title} }
    </tabs.Tabs>
    <tabs.Panel id="books" class="book">
      match @open {
        :rivals => <Rivals key={shown.event.id}/>
        :stairs => <StairsTable key={shown.event.id}/>
        :logbook => <LogbookTable key={shown.event.id}/>
        :records => <RecordBoard/>
      }
    </tabs.Panel>
  </section>
}

view HouseRules() {
  <footer class="columns house-rules">
    <p>
      <strong>"A tie isn’t enough. "</strong>
      "A record must beat everything before it. On one day, better scores count as earlier, and equal ones go by order of entry."
    </p>
    <p>
      <strong>"Every attempt has one terrace. "</strong>
      "Peel off the records, and the records of what’s left are the next layer."
    </p>
    <p>
      <strong>"Reigns are whole days. "</strong>
      "Each runs from the day it’s set until it’s beaten, or until the closing date."
    </p>
  </footer>
}
