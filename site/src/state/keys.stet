// The keyboard's shortcuts, and the help that lists them.
import widgets/shortcuts { Command }
import ./game
import ./pick
import ./playback

pub type Shortcut = pause | back | forward | slow | lamp | film | help

pub var shows_help = false
var listener = shortcuts.Listener()

pub live commands = [
  Command { id: Shortcut.pause, label: "Pause or play", keys: "p" },
  Command { id: Shortcut.back, label: "Back a tick", keys: "," },
  Command { id: Shortcut.forward, label: "Forward a tick", keys: "." },
  Command { id: Shortcut.slow, label: "Slow motion", keys: "s" },
  Command { id: Shortcut.lamp, label: "Put a lamp by the picked crab", keys: "l" },
  Command { id: Shortcut.film, label: "Film a second more, on an expedition", keys: "f" },
  Command { id: Shortcut.help, label: "How to play", keys: "?" },
]

pub fn set_help(is_shown: Bool) { @shows_help = is_shown }

pub fn press(event: KeyEvent) {
  shortcut = @listener.press(event, @commands) else return
  match shortcut {
    :pause => playback.toggle_playing()
    :back => playback.step(-1)
    :forward => playback.step(1)
    :slow => playback.toggle_slow()
    :lamp => pick.place_lamp()
    // A key that's held down would drain the tank.
    :film => if not event.repeat { game.film_more() }
    :help => @shows_help = true
  }
}
