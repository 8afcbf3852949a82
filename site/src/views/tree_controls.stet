// What lies over the picture during the reveal.
import ../rules/layout
import ../state/finale
import ../state/game

pub view TreeControls() {
  <div class="segmented" role="group" aria-label="Arrangement">
    <button aria-pressed={not finale.is_family_tree} on.click={finale.set_family_tree(false)}>
      "Seafloor"
    </button>
    <button aria-pressed={finale.is_family_tree} on.click={finale.set_family_tree(true)}>
      "Family tree"
    </button>
  </div>
  <p class="key wide-only">
    "An arrow points to the copier, and gives its delay in ticks. "
    <span>"Red dashes are wrong guesses."</span>
  </p>
  if finale.is_family_tree { <RowLabels/> }
}

view RowLabels() {
  live rows = Map.of(
    game.shown.colony.in_reading_order(),
    crab => (game.shown.colony.depth(crab), finale.family.places[crab].y),
  )

  for links in 0..@rows.size {
    <span class="rank" style.top="{100.0 * @rows[links] / layout.height}%">
      if links == 0 { "leader" } else { "{links.with_noun("link", "links")}" }
    </span>
  }
}
