// What the player is asked before leaving a round or an expedition that's under way.
import router
import widgets/dialog
import ../state/session

live question = match session.outing {
  :ordinary(_) => ("Leave this colony?", "Your guesses so far won't be scored.")
  :expedition(_, _) => ("Leave this expedition?", "It has no score until its third reveal.")
}

// The page's own buttons always ask.
pub fn may_leave() -> Bool {
  if not session.outing.is_under_way() { return true }
  (title, detail) = @question
  await dialog.confirm(title, detail: detail, accept: "Leave", decline: "Stay")
}

// The browser asks only if a move would be lost.
task guard_unsaved_moves {
  run while session.outing.is_under_way() and session.has_unsaved_moves

  (title, detail) = @question
  await router.ask_before_leaving("{title} {detail}")
}
