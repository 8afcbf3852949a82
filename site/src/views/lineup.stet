// The claws of each crab from the leader to the chosen one, with the delay at each link.
import ../paint/traces { Chart, Row }
import ../rules/colony { CrabId, leader }
import ../state/finale
import ../state/game
import ../state/pick
import ./trace_list { TraceList }

pub view Lineup(crab: CrabId) {
  live rows = pick.compared.map(other => Row {
    crab: other,
    delay: game.shown.colony.crabs[other].link?.delay,
    head_start: finale.head_start(other),
  })

  <label>
    <input
      type="checkbox"
      role="switch"
      checked={finale.is_lined_up}
      on.change={finale.set_lined_up(checked)}
    />
    "Take out the delays"
  </label>
  <small class="muted lag">"{describe(crab)} Pick any crab."</small>
  <TraceList chart={Chart { rows: @rows }} label="Claws, from the leader on"/>
}

fn describe(crab: CrabId) -> Text {
  name = game.name_of(crab)
  if crab == leader { return "{name} copies nobody, and these crabs copy {name}." }
  lag = game.shown.colony.lag(crab).with_noun("tick", "ticks")
  links = game.shown.colony.depth(crab).with_noun("link", "links")
  "{name} is {lag} behind {game.name_of(leader)}, over {links}."
}
