// The dialog that explains the game.
import widgets/dialog
import widgets/shortcuts
import ../commands
import ../rules/recipes { Bread }
import ./loaf { LoafIcon }
import ./recipe_rows { Method }

pub view Help(on.close) {
  <dialog.Dialog class="wide-dialog rules" aria-label="The rules" on.close={on.close()}>
    <h2 tabindex="-1" autofocus>"How to play"</h2>
    <p>
      "You and your rival share one mixer, one bench and one oven. Take turns to book the next "
      "step of any one of your recipes. Whoever has baked more loaves by 7:00 wins."
    </p>

    <h3>"Read a recipe"</h3>
    <div class="example"><LoafIcon bread={:rye}/><Method recipe={Bread.rye.recipe()}/></div>
    <p>
      "Rye takes 10 minutes in the " <b class="station-mixer">"mixer"</b>
      ", rises for 30 to 50, takes 10 on the " <b class="station-bench">"bench"</b>
      ", rises for 20 to 40, and spends 40 in the " <b class="station-oven">"oven"</b>
      ". The pale bars beside a recipe are its windows: the times where each step still fits. "
      "The mixer’s bars are dotted, the bench’s have a line, and the oven’s are striped."
    </p>

    <h3>"Get in the way"</h3>
    <p>
      "A booking can shrink anyone’s windows. When there’s no way left to fit a batch’s steps, it "
      "spoils, though its bookings stay. A batch is " <em>"at risk"</em>
      " if the other baker could spoil it with one booking, and " <em>"safe"</em>
      " once its bake is booked."
    </p>
    <p>
      "Two of a baker’s batches " <em>"clash"</em>
      " when each could still be finished alone, but not both. It’s only a warning, and both stay "
      "in play until one spoils. Three batches may not all fit, though no two of them clash."
    </p>

    <h3>"Kitchens and matches"</h3>
    <p>
      "New morning offers five kitchens. In four, the shop has booked gray " <em>"jobs"</em>
      " of its own. They get in the way like any booking, but take no turn, earn no loaves and "
      "can’t be undone."
    </p>
    <p>
      "With a " <em>"special order"</em>
      ", you place the only job: choose its Equipment, From when and For how long. It has to be "
      "finished by 7:00, and stays for every morning of that game. A recipe that it leaves no "
      "room for isn’t dealt."
    </p>
    <p>
      "A " <em>"match"</em>
      " is 2, 4 or 6 mornings, in pairs. Blue opens the first of a pair. The second swaps the "
      "lists, and Red opens. Each new pair has a fresh deal and, unless there’s a special order, "
      "the next kitchen. Most loaves in all wins, and Undo never goes back past Next morning. "
      "New morning shows your "
      <em>"record"</em> " of finished matches against each rival."
    </p>

    <h3>"Try before you book"</h3>
    <p>
      "Point at a + to see what starting there would do, and click it to book. With a finger, "
      "tap it and then Book it. With the keys, use the arrows and then Enter. A start marked × "
      "spoils your own batch, which may be worth it to ruin a bigger one."
    </p>

    <shortcuts.Sheet class="wide-only" commands={commands.all()}/>
    <footer><button class="primary" on.click={on.close()}>"To the kitchen"</button></footer>
  </dialog.Dialog>
}
