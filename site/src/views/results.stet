// The panel for the end of a round.
import icons { Icon }
import widgets/tabs
import ../rules/colony { CrabId, leader }
import ../rules/dive { Dive }
import ../rules/score
import ../state/address
import ../state/game
import ../state/pick
import ../state/session
import ./lineup { Lineup }
import ./scorecard { Scorecard }
import ./sharing

table Detail | title: Str {
  claws      | "Claws"
  points     | "Points"
}

pub view Results(accused: CrabId) {
  var detail = Detail.claws

  <div class="heading">
    <hgroup>
      <p class="step">"Step 3 of 3"</p>
      <h2>"{game.name_of(leader)} started it!"</h2>
    </hgroup>
    if game.current.total() is some(total) {
      <p class="total"><strong>{total}</strong> " of 100"</p>
    }
  </div>
  <p class="verdict" role="status">"{accusation_verdict(accused)} {links_verdict()}"</p>
  <tabs.Tabs
    id="details"
    aria-label="Details"
    items={Detail.all}
    selected={@detail}
    on.select={@detail = value}
  >
    view label(item) { {item.title} }
  </tabs.Tabs>
  <tabs.Panel id="details" class="details">
    match @detail {
      :claws => <Lineup crab={pick.subject else leader}/>
      :points => <Scorecard accused={accused}/>
    }
  </tabs.Panel>
  <div class="actions">
    if session.outing is :expedition(_, _) {
      <button class="primary" on.click={game.go_on()}>"Go on"</button>
    } else {
      <button class="primary" on.click={game.start(game.shown.dive)}>"Play again"</button>
      if Dive.all.get(Int(game.shown.dive) + 1) is some(deeper) {
        <button on.click={game.start(deeper)}><Icon name={icons.arrow_down}/>"Dive deeper"</button>
      }
    }
    <LinkButton/>
  </div>
}

// In an expedition, a move by the colony's own link would bar a friend from it.
view LinkButton() {
  live what = if session.outing is :expedition(_, _) { "expedition" } else { "colony" }
  live label = "Copy a link to this {@what}"

  fn copy_link() {
    link = sharing.link_to(address.of(session.outing))
    await sharing.copy_text(link, "link", "Link copied. A friend will get this very {@what}.")
  }

  <button class="icon" aria-label={@label} data-tip={@label} on.click={await copy_link()}>
    <Icon name={icons.link}/>
  </button>
}

fn accusation_verdict(accused: CrabId) -> Text {
  points = score.for_accusation(game.shown.colony, accused)
  if accused == leader { return "You found the leader, for {points} points." }
  links = game.shown.colony.depth(accused).with_noun("link", "links")
  "You accused {game.name_of(accused)}, who is {links} from the leader, for {points} points."
}

fn links_verdict() -> Text {
  points = score.for_answers(game.shown.colony, game.current.questions)
  right = points / score.link_credit
  "You got {right} of {game.current.questions.size} links right, for {points} points."
}
