// What takes the prompt's place once nothing is left to book.
import icons { Icon }
import ../rules/baking
import ../rules/slots { clock_time, slot_count }
import ../state/playback
import ../state/session
import ../words
import ./prompt { Detail }

pub view MorningBar() {
  <div class="prompt">
    if playback.has_begun {
      <Progress/>
      <Controls/>
    } else {
      <div role="status"><strong>"There’s nothing left to book."</strong><Detail/></div>
      <div class="controls">
        <button class="primary" autofocus on.click={playback.play()}>
          <Icon name={icons.sunrise}/>"Run the morning"
        </button>
      </div>
    }
  </div>
}

view Progress() {
  live blue = baking.loaves_by(session.game, :blue, playback.slot)
  live red = baking.loaves_by(session.game, :red, playback.slot)

  <div>
    <strong>"{clock_time(playback.slot)} a.m."</strong>
    <p>
      "Loaves baked: {words.name(session.morning, :blue)} {@blue}, {words.name(session.morning, :red)} {@red}."
    </p>
  </div>
}

view Controls() {
  <div class="controls">
    <input
      type="range"
      aria-label="Time of the morning"
      aria-valuetext={clock_time(playback.slot)}
      min="0"
      max={slot_count}
      value={playback.slot}
      on.input={playback.go_to(value)}
    />
    <button
      class="toggle"
      on.click={if playback.is_playing { playback.pause() } else { playback.play() }}
    >
      if playback.is_playing {
        <Icon name={icons.pause}/>"Pause"
      } else {
        <Icon name={icons.play}/>if playback.is_over { "Replay" } else { "Play" }
      }
    </button>
    <button disabled={playback.is_over} on.click={playback.go_to(slot_count)}>
      <Icon name={icons.skip_forward}/>"Skip"
    </button>
  </div>
}
