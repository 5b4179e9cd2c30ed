import icons { Icon }
import widgets/tabs
import widgets/toasts
import widgets/tooltips
import ./attempt_form { AttemptDialog }
import ./board { Board }
import ./controls { Peeler, Timeline }
import ./logbook { LogbookTable, UndoButtons }
import ./scene/scene { Scene }
import ./stairs_table { StairsTable }
import ./what_ifs { NearChampions, Rivals }

table Book | title: Str {
  rivals   | "Rivals"
  stairs   | "Stairs"
  logbook  | "Logbook"
}

view Page() {
  <main class="dark">
    <header class="masthead">
      <hgroup>
        <h1>"The Staircase of Records"</h1>
        <p>
          "Attempts hang as mist. Each new record becomes a stair, and lasts until it’s beaten."
        </p>
      </hgroup>
      <div class="row">
        <UndoButtons/>
        <button on.click={attempt_form.begin_adding()}>
          <Icon name={icons.plus}/>"Add an attempt"
        </button>
      </div>
    </header>
    <div class="stage">
      <section id="picture" class="panel picture" aria-label="The mountain">
        <Scene/>
        <Timeline/>
        <Peeler/>
      </section>
      <Board/>
    </div>
    <NearChampions/>
    <Books/>
    <AttemptDialog/>
    <toasts.ToastList/>
    <tooltips.Tooltips delay={80ms}/>
  </main>
}

view Books() {
  var open = Book.rivals

  <section class="chapter">
    <h2>"The record books"</h2>
    <tabs.Tabs
      id="books"
      aria-label="Record books"
      items={Book.all}
      selected={@open}
      on.select={@open = value}
    >
      view label(book) { {book.title} }
    </tabs.Tabs>
    <tabs.Panel id="books" class="book">
      match @open {
        :rivals => <Rivals/>
        :stairs => <StairsTable/>
        :logbook => <LogbookTable/>
      }
    </tabs.Panel>
  </section>
}
