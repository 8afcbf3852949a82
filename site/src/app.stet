import widgets/dialog
import widgets/toasts
import widgets/tooltips
import ./state/game
import ./state/keys
import ./state/pick
import ./state/session
import ./views/air { Air }
import ./views/barred { Barred }
import ./views/header { Header }
import ./views/help { Help }
import ./views/linking { Linking }
import ./views/results { Results }
import ./views/stage { Stage }
import ./views/summary { Summary }
import ./views/transport { Transport }
import ./views/watching { Watching }

view Page() {
  <div
    class="page dark"
    class.has-air={session.outing is :expedition(_, _)}
    on.keydown={keys.press(event)}
  >
    <Header/>
    match session.outing {
      :expedition(trip, :summary) => <main><Summary trip={trip}/></main>
      :expedition(trip, :barred(level)) => <main>
        <Barred number={trip.number} played={level}/>
      </main>
      else => <Colony/>
    }
    if keys.shows_help { <Help/> }
    <dialog.ConfirmDialog/>
    <toasts.ToastList/>
    <tooltips.Tooltips/>
  </div>
}

view Colony() {
  <main>
    <section class="screen" aria-label="The colony">
      <Stage/>
      <Transport/>
      if session.outing is :expedition(trip, _) { <Air trip={trip}/> }
    </section>
    <section class="panel" aria-label="Your guesses" tabindex="-1">
      match game.current.phase {
        :watching => <Watching/>
        :linking(_) => <Linking
          key={game.colony_key}
          question={game.current.questions[pick.question_index]}
        />
        :revealed(accused) => <Results key={game.colony_key} accused={accused}/>
      }
    </section>
  </main>
}
