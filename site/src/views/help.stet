import widgets/dialog
import widgets/shortcuts
import ../rules/expedition { breath_credit, tank }
import ../rules/score { credit, link_credit, question_count }
import ../state/keys

pub view Help() {
  <dialog.Dialog aria-label="How to play" on.close={keys.set_help(false)}>
    <div class="stack">
      <h2 tabindex="-1" autofocus>"How to play"</h2>
      <p class="muted">
        "Yeti crabs wave to feed the bacteria that they farm in their fur. In this colony, one "
        "improvises, and each of the others copies a neighbor a few ticks late. A tick is a tenth "
        "of a second."
      </p>
      <ol>
        <li>
          <strong>"Find the leader. "</strong>
          "Each new rhythm ripples out from it. Accusing it earns {credit(0)} points. A crab that "
          "copies it earns {credit(1)}, one that copies that crab earns {credit(2)}, and so on down."
        </li>
        <li>
          <strong>"Say whom {question_count} crabs copy, "</strong>
          "for {link_credit} points each. Every crab has a hiccup of its own once in ten seconds, "
          "and repeats all those of the crab that it copies."
        </li>
        <li>
          <strong>"See the whole tree, "</strong>
          "and line up the claws to find each delay."
        </li>
      </ol>
      <p class="gaps">
        <strong>"A gap "</strong>
        "under a neighbor's name counts the ticks between it and the top row's crab taking up the "
        "same new rhythm. It's “7 ahead” if the neighbor is 7 ticks sooner, “11 behind” if it's 11 "
        "later, and “in step” if they change together. It doesn't say who copies whom. Both crabs "
        "have to be lit, and in an expedition both changes have to be on film."
      </p>
      <p class="expeditions">
        <strong>"An expedition "</strong>
        "is Glow, Gloom and Abyss on one tank of {tank} breaths, and there's a new one each day. "
        "Each colony begins with one second on film, which is free to replay, and a breath films a "
        "second more. Ten breaths are enough to work out a colony. You score the three totals, "
        "plus {breath_credit} for each breath left."
      </p>
      <shortcuts.Sheet class="wide-only" commands={keys.commands}/>
      <button class="primary" on.click={keys.set_help(false)}>"Back to the crabs"</button>
    </div>
  </dialog.Dialog>
}
