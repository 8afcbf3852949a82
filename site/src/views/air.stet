// An expedition's tank, and the button that spends it.
import icons { Icon }
import ../rules/expedition { Expedition, tank }
import ../state/game
import ../state/session

pub view Air(trip: Expedition) {
  <div class="air" role="group" aria-label="Air">
    <div class="tank">
      <span class="where muted">"Expedition {trip.number}, {game.shown.dive.title}"</span>
      <strong class="breaths" role="status">
        "{trip.breaths_left().with_noun("breath", "breaths")} left"
      </strong>
      <div class="gauge" aria-hidden="true">
        for breath in 0..tank { <span class.spent={breath >= trip.breaths_left()}></span> }
      </div>
    </div>
    <button
      data-tip="Spend a breath"
      data-tip-keys="F"
      disabled={not session.outing.can_breathe()}
      on.click={game.film_more()}
    >
      <Icon name={icons.video}/>
      "Film a second more"
    </button>
  </div>
}
