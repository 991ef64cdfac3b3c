// A row for each of a baker's batches, with its recipe, its bookings and the windows that are left.
import icons { Icon }
import ../rules/batch { Baker }
import ../rules/outlook
import ../rules/recipes { Recipe }
import ../rules/slots { Stretch, slot_minutes }
import ../state/aim
import ../state/session
import ../words
import ./loaf { LoafIcon }
import ./station_icon { StationIcon }
import ./track { Bar }

pub view RecipeRows(baker: Baker) {
  <section
    class="recipes baker-{baker.name}"
    aria-label="{words.whose(session.morning, baker)} recipes"
  >
    for position in outlook.batches_of(session.game, baker) { <RecipeRow position={position}/> }
  </section>
}

view RecipeRow(position: Size) {
  batch = session.game.batches.get(position) else return
  recipe = batch.recipe
  status = outlook.status(aim.shown_game, position)
  badge = words.badge(outlook.status(session.game, position), status)

  <div
    id="recipe-{recipe.bread.name}"
    class="timeline-row recipe is-{status.name}"
    class.in-hand={aim.batch == position}
  >
    <button
      class="plain"
      aria-label={recipe.bread.label}
      aria-describedby="about-{position} clash-{position}"
      aria-pressed={aim.batch == position}
      disabled={not aim.can_pick(position)}
      on.click={aim.pick(position)}
    ></button>
    <div class="about" id="about-{position}">
      <LoafIcon bread={recipe.bread}/>
      <div class="title">
        <strong>{recipe.bread.label}</strong>
        <span class="yield">"{recipe.loaves} loaves"</span>
        if badge is some(label) { <span class="standing">{label}</span> }
      </div>
      <Method recipe={recipe}/>
    </div>
    <div class="track">
      if words.epitaph(session.morning, session.effects, position) is some(epitaph) {
        <p class="epitaph">{epitaph}</p>
      }
      for index in 0..recipe.steps.size {
        <StepLine position={position} index={index}/>
      }
    </div>
    <ClashWarning position={position}/>
  </div>
}

// This goes by what's really booked, so trying a start neither changes it nor moves the rows.
view ClashWarning(position: Size) {
  if position >= session.game.batches.size { return }

  <div class="clash" id="clash-{position}">
    if words.clash_warning(session.game, position) is some(warning) {
      <p><Icon name={icons.triangle_alert}/>{warning}</p>
    }
  </div>
}

// The minutes that each step takes, and between them the least and most that the dough may rise.
pub view Method(recipe: Recipe) {
  <div class="method">
    for index, step in recipe.steps key index {
      <b class="station-{step.task.station.name}">
        <StationIcon station={step.task.station}/>
        <span class="sr-only">"{step.task.label} "</span>
        "{step.length * slot_minutes}"
      </b>
      if index < recipe.steps.size - 1 {
        <i>
          <span class="sr-only">"Rise "</span>
          "{step.min_rise * slot_minutes}–{step.max_rise * slot_minutes}"
        </i>
      }
    }
  </div>
}

// A step that's booked is a solid bar, and one that isn't is a pale bar over its window. While a
// booking is being tried, the windows as they stand are hatched underneath, so what it would cost
// shows through.
view StepLine(position: Size, index: Int) {
  game = aim.shown_game
  batch = game.batches.get(position) else return
  step = batch.recipe.steps.get(index) else return
  booked = outlook.bookings_of(game, position)

  <div class="step station-{step.task.station.name}">
    for i, time in outlook.window_times(session.game, position, index) key i {
      <Bar time={time} class="lost"/>
    }
    if booked.get(index)?.time is some(time) {
      if booked.get(index - 1) is some(previous) {
        <Bar time={Stretch { start: previous.time.end, end: time.start }} class="rise"/>
      }
      <Bar
        time={time}
        class="booked"
        role="img"
        aria-label="{step.task.label} at {time.clock_times()}"
      />
    }
    for i, time in outlook.window_times(game, position, index) key i {
      <Bar
        time={time}
        class="window"
        role="img"
        aria-label="{step.task.label} within {time.clock_times()}"
      />
    }
  </div>
}
