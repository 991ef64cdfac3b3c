import icons { Icon }
import ./commands
import ./state/aim
import ./state/playback
import ./state/save { Loss }
import ./state/session
import ./views/equipment { Equipment }
import ./views/help { Help }
import ./views/morning_bar { MorningBar }
import ./views/new_morning { NewMorning }
import ./views/prompt { Prompt }
import ./views/recipe_rows { RecipeRows }
import ./views/stage { Stage }
import ./views/track { Playhead }

// Nothing is saved except by a function that first checks that this tab has seen the saved match.
claim never uses Storage.set except [save.add_move, save.replace_match]

type Dialog = new_morning | help

var dialog: Dialog? = none

view Page() {
  <main class="bakery light" on.keydown={commands.press(event)}>
    <Masthead/>
    if save.loss is some(loss) {
      <p class="alert warning" role="alert">{notice_of(loss)}</p>
    }
    <Stage on.new_morning={@dialog = :new_morning}/>
    <BookingSheet/>
    if @dialog == :new_morning { <NewMorning on.close={@dialog = none}/> }
    if @dialog == :help { <Help on.close={@dialog = none}/> }
  </main>
}

fn notice_of(loss: Loss) -> Str {
  match loss {
    :game => "Your saved game couldn’t be read, so this is a new one."
    :game_and_record =>
      "Your saved game and your record of matches couldn’t be read, so both start afresh."
  }
}

view Masthead() {
  <header class="masthead">
    <h1>"Two Bakers, " <em>"One Oven"</em></h1>
    <div>
      <button class="ghost" on.click={@dialog = :help}>
        <Icon name={icons.book_open}/><span>"How to play"</span>
      </button>
      <button class="ghost" disabled={not session.is_persons_turn} on.click={aim.take_hint()}>
        <Icon name={icons.lightbulb}/><span>"Hint"</span>
      </button>
      <button class="ghost" disabled={not session.can_undo} on.click={session.undo()}>
        <Icon name={icons.undo_2}/><span>"Undo"</span>
      </button>
      <button class="ghost" on.click={@dialog = :new_morning}>
        <Icon name={icons.sunrise}/><span>"New morning"</span>
      </button>
    </div>
  </header>
}

view BookingSheet() {
  <div class="booking-sheet">
    if session.turn is none { <MorningBar/> } else { <Prompt/> }
    <RecipeRows baker={:blue}/>
    <Equipment/>
    <RecipeRows baker={:red}/>
    if playback.has_begun { <Playhead time={playback.time}/> }
  </div>
}
