// The controls under the picture, which play the recording.
import icons { Icon }
import ../state/game
import ../state/playback

pub view Transport() {
  <div class="transport" role="group" aria-label="Playback">
    <button class="play" on.click={playback.toggle_playing()}>
      if playback.is_playing {
        <Icon name={icons.pause}/> "Pause"
      } else {
        <Icon name={icons.play}/> "Play"
      }
    </button>
    <button
      class="icon"
      aria-label="Back a tick"
      data-tip="Back a tick"
      data-tip-keys=","
      on.click={playback.step(-1)}
    >
      <Icon name={icons.chevron_left}/>
    </button>
    <button
      class="icon"
      aria-label="Forward a tick"
      data-tip="Forward a tick"
      data-tip-keys="."
      on.click={playback.step(1)}
    >
      <Icon name={icons.chevron_right}/>
    </button>
    <button
      class="icon"
      aria-label="Slow motion"
      data-tip="Slow motion"
      data-tip-keys="S"
      aria-pressed={playback.is_slow}
      on.click={playback.toggle_slow()}
    >
      <Icon name={icons.snail}/>
    </button>
    <input
      type="range"
      aria-label="Tick"
      min="0"
      max={game.film.last_tick()}
      value={Int(playback.tick)}
      on.input={playback.go_to(value)}
    />
    <span class="clock muted">"tick {playback.tick}"</span>
  </div>
}
