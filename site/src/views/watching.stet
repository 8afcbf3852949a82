// The panel for the first part of a round, in which the player looks for the leader.
import icons { Icon }
import ../paint/traces { Chart, Row }
import ../rules/colony { CrabId }
import ../rules/dive { Dive }
import ../state/game
import ../state/pick
import ./trace_list { TraceList }

table advice(level: Dive) -> Str {
  :glow  => "Here each rhythm has a color, so see where each new color starts."
  :gloom => "It's dark here, so watch the claws. A lamp lights one crab and its neighbors."
  :abyss => "These crabs are quick, and you have just one lamp, so watch the claws first."
}

pub view Watching() {
  <hgroup>
    <p class="step">"Step 1 of 3"</p>
    <h2>"Who started it?"</h2>
  </hgroup>
  <p class="muted">
    "One of these {game.shown.colony.size()} crabs is making up the dance. Each of the others "
    "copies a neighbor, a moment late. {advice(game.shown.dive)}"
  </p>
  if pick.subject is some(crab) {
    <Suspect crab={crab}/>
  } else {
    <div class="invitation">
      <Icon name={icons.pointer}/>
      <strong>"Pick the crab that changes first"</strong>
      "You can compare it with its neighbors before you accuse it."
    </div>
  }
}

view Suspect(crab: CrabId) {
  live rows = pick.compared.map(other => Row {
    crab: other,
    is_lit: game.current.is_lit(other),
    gap: pick.gap_of(other),
  })

  <div class="actions">
    if not game.shown.dive.is_lit() {
      <button disabled={not game.current.can_place_lamp(crab)} on.click={pick.place_lamp()}>
        <Icon name={icons.flashlight}/>
        "Put a lamp here ({game.current.lamps_left()} left)"
      </button>
    }
    <button class="primary" on.click={pick.accuse()}>"Accuse {game.name_of(crab)}"</button>
  </div>
  <TraceList chart={Chart { rows: @rows }} label="{game.name_of(crab)} and its neighbors"/>
  <small class="muted">
    "These are the last ten seconds of each crab's claws. A color that starts further left started "
    "sooner."
  </small>
}
