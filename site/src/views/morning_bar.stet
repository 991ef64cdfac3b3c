// What takes the prompt's place once nothing is left to book.
import icons { Icon }
import ../rules/baking
import ../rules/slots { clock_time, slot_count }
import ../state/playback
import ../state/session
import ../words
import ./prompt { Detail }
import ./stage

// Run the morning and Replay scroll, but Play doesn't, so that Pause takes its place.
fn run_morning() {
  claim never uses Storage.set

  playback.go_to(0)
  playback.play()
  stage.scroll_into_view()
}

pub view MorningBar() {
  <div class="prompt">
    if playback.has_begun {
      <Progress/>
      <Controls/>
    } else {
      <div role="status"><strong>"There’s nothing left to book."</strong><Detail/></div>
      <div class="controls">
        <button class="primary" autofocus on.click={run_morning()}>
          <Icon name={icons.sunrise}/>"Run the morning"
        </button>
      </div>
    }
  </div>
}

view Progress() {
  live blue = baking.loaves_by(session.game, :blue, playback.slot)
  live red = baking.loaves_by(session.game, :red, playback.slot)

  <div>
    <strong>"{clock_time(playback.slot)} a.m."</strong>
    <p>
      "Loaves baked: {words.name(session.morning, :blue)} {@blue}, {words.name(session.morning, :red)} {@red}."
    </p>
  </div>
}

view Controls() {
  fn toggle() {
    if playback.is_playing {
      playback.pause()
    } else if playback.is_over {
      run_morning()
    } else {
      playback.play()
    }
  }

  <div class="controls">
    <input
      type="range"
      aria-label="Time of the morning"
      aria-valuetext={clock_time(playback.slot)}
      min="0"
      max={slot_count}
      value={playback.slot}
      on.input={playback.go_to(value)}
    />
    <button class="toggle" on.click={toggle()}>
      if playback.is_playing {
        <Icon name={icons.pause}/>"Pause"
      } else {
        <Icon name={icons.play}/>if playback.is_over { "Replay" } else { "Play" }
      }
    </button>
    <button disabled={playback.is_over} on.click={playback.go_to(slot_count)}>
      <Icon name={icons.skip_forward}/>"Skip"
    </button>
  </div>
}
