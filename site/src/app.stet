import widgets/tooltips
import ./board { Board }
import ./controls { Peeler, Timeline }
import ./scene/scene { Scene }

view Page() {
  <main class="dark">
    <header class="masthead">
      <hgroup>
        <h1>"The Staircase of Records"</h1>
        <p>
          "Attempts hang as mist. Each new record becomes a stair, and lasts until it’s beaten."
        </p>
      </hgroup>
    </header>
    <div class="stage">
      <section class="panel picture" aria-label="The mountain">
        <Scene/>
        <Timeline/>
        <Peeler/>
      </section>
      <Board/>
    </div>
    <tooltips.Tooltips delay={80ms}/>
  </main>
}
