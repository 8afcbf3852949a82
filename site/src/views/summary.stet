// The end of an expedition.
import fields
import icons { Icon }
import extra/data_table
import ../rules/expedition { Expedition, Leg, breath_credit }
import ../state/address
import ../state/game
import ./sharing

data Line { colony: Text, breaths: Int, total: Int }
Line is fields.Fields

fn line_for(leg: Leg) -> Line {
  Line {
    colony: leg.round.puzzle.dive.title,
    breaths: leg.breaths,
    total: leg.round.total() else panic("the summary came before a reveal"),
  }
}

pub view Summary(trip: Expedition) {
  live lines = trip.legs.map(leg => line_for(leg))
  live columns = [
    data_table.column("colony", "Colony", sortable: false),
    data_table.column("breaths", "Breaths spent", sortable: false, numeric: true),
    data_table.column("total", "Total", sortable: false, numeric: true),
  ]
  live colonies = data_table.table(@lines, line => line.colony, @columns)

  score = trip.score() else return
  left = trip.breaths_left()

  <section class="panel alone" aria-label="Summary">
    <div class="heading">
      <hgroup>
        <p class="step">"Expedition {trip.number}"</p>
        <h2 tabindex="-1" autofocus>"Back at the surface"</h2>
      </hgroup>
      <p class="score"><strong>{score}</strong> " points"</p>
    </div>
    <data_table.Table table={@colonies} label="Your colonies" cards={false} class="colonies"/>
    <p class="bonus">
      "{left.with_noun("breath", "breaths")} left, for {breath_credit * left} points more."
    </p>
    <div class="actions">
      <button class="primary" on.click={await copy_result(trip.number, score)}>
        <Icon name={icons.link}/>
        "Copy my result"
      </button>
      <button on.click={game.deal_expedition()}>"Another expedition"</button>
    </div>
  </section>
}

fn copy_result(number: u32, score: Int) {
  link = sharing.link_to(address.of_expedition(number))
  await sharing.copy_text(
    "I scored {score} on Expedition {number} of Which Crab Started It. {link}",
    "result",
    "Result copied. It gives nothing away.",
  )
}
