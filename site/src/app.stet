import ./rules/dive { Dive }
import ./state/game
import ./views/stage { Stage }
import ./views/transport { Transport }
import ./views/watching { Watching }

view Page() {
  <div class="page dark">
    <header>
      <h1>"Which Crab Started It"</h1>
      <DivePicker/>
    </header>
    <main>
      <section class="screen" aria-label="The colony"><Stage/><Transport/></section>
      <section class="panel" aria-label="Your guesses" tabindex="-1"><Watching/></section>
    </main>
  </div>
}

view DivePicker() {
  <div class="segmented" role="group" aria-label="Dive">
    for level in Dive.all {
      <button aria-pressed={level == game.shown.dive} on.click={game.start(level)}>
        {level.title}
      </button>
    }
  </div>
}
