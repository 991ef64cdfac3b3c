import icons { Icon }
import ./scene/bakery { Bakery }
import ./state/session
import ./views/baker_card { BakerCard }
import ./views/equipment { Equipment }
import ./views/morning_bar { MorningBar }
import ./views/track { Playhead }
import ./state/playback
import ./views/prompt { Prompt }
import ./views/recipe_rows { RecipeRows }

view Page() {
  <main class="bakery light">
    <Masthead/>
    <div class="stage" class.booking={not playback.has_begun}>
      if not playback.has_begun { <BakerCard baker={:blue}/> }
      <Bakery/>
      if not playback.has_begun { <BakerCard baker={:red}/> }
    </div>
    <div class="booking-sheet">
      if session.turn is none { <MorningBar/> } else { <Prompt/> }
      if playback.has_begun { <Playhead time={playback.time}/> }
      <RecipeRows baker={:blue}/>
      <Equipment/>
      <RecipeRows baker={:red}/>
    </div>
  </main>
}

view Masthead() {
  <header class="masthead">
    <h1>"Two Bakers, " <em>"One Oven"</em></h1>
    <div>
      <button class="ghost" disabled={not session.can_undo} on.click={session.undo()}>
        <Icon name={icons.undo_2}/><span>"Undo"</span>
      </button>
    </div>
  </header>
}
