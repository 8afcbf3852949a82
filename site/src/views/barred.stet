// What shows in place of an expedition that can't begin.
import ../rules/dive { Dive }
import ../state/game

pub view Barred(number: u32, played: Dive) {
  <section class="panel alone" aria-label="Expedition">
    <hgroup>
      <p class="step">"Expedition {number}"</p>
      <h2 tabindex="-1" autofocus>"{played.title} {number} has been played"</h2>
    </hgroup>
    <p class="muted">
      "It's one of this expedition's three colonies, and you've already made a move in it as an "
      "ordinary round. A colony is scored only once, so this expedition can't begin."
    </p>
    <div class="actions">
      <button class="primary" on.click={game.deal_expedition()}>"Another expedition"</button>
    </div>
  </section>
}
