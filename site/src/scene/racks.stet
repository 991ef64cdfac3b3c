// Each baker's rack, which has a shelf for each batch, and the dough that comes and goes from it.
import ../rules/baking
import ../rules/batch { Baker, Batch }
import ../rules/outlook
import ../rules/recipes { Recipe }
import ../state/playback
import ../state/session
import ../views/loaf { Loaf }
import ../words
import ./staging { Point, rack_middle, rack_width, shelf_spot }

pub view Rack(baker: Baker) {
  live positions = outlook.batches_of(session.game, baker)
  live loaves = baking.loaves_by(session.game, baker, playback.slot)

  left = -rack_width / 2.0

  <g class="rack baker-{baker.name}" transform="translate({rack_middle(baker)} 0)">
    <rect class="cupboard" x={left} y="30" width={rack_width} height="226"/>
    <rect class="signboard" x={left - 4.0} y="10" width={rack_width + 8.0} height="36" rx="7"/>
    <text class="owner" x={left + 8.0} y="35">{words.name(session.morning, baker)}</text>
    if playback.has_begun {
      <text class="count" key={@loaves} x={-left - 8.0} y="37">{@loaves}</text>
    }
    for shelf, position in @positions key shelf {
      y = shelf_spot(baker, shelf, @positions.size).y
      <rect class="shelf" x={left} y={y} width={rack_width} height="13"/>
      <text class="tag" y={y + 10.5}>{session.game.batches[position].recipe.bread.label}</text>
    }
  </g>
}

pub view Batches(baker: Baker) {
  live positions = outlook.batches_of(session.game, baker)

  for shelf, position in @positions key shelf {
    <BatchFigure
      batch={session.game.batches[position]}
      shelf={shelf_spot(baker, shelf, @positions.size)}
    />
  }
}

view BatchFigure(batch: Batch, shelf: Point) {
  live stage = if playback.has_begun {
    baking.stage_at(batch, session.game.free_time, playback.slot)
  } else {
    :unmixed
  }

  live spot = match @stage {
    :working(task, booked) => staging.dough_spot(shelf, task.station, booked, playback.time)
    else => shelf
  }

  <g
    id="batch-{batch.recipe.bread.name}"
    class="baker-{batch.baker.name}"
    transform="translate({@spot.x} {@spot.y})"
  >
    match @stage {
      :unmixed => <FlourSack/>
      :working(:bake, _) => <g class="baking" transform="scale(1.4)">
        <Loaf bread={batch.recipe.bread}/>
      </g>
      :working(_, _) => <path class="dough kneaded" d="M-21 0C-27-30 27-30 21 0Z"/>
      :rising(since) => <Rising slots={playback.time - F64(since)}/>
      :baked => <Loaves recipe={batch.recipe}/>
      :spoiled => <Spoiled was_mixed={not batch.starts.is_empty()}/>
    }
  </g>
}

view FlourSack() {
  <path class="sack" d="M-13 0Q-18-14-7-21L-11-27H11L7-21Q18-14 13 0Z"/>
  <path class="bowl" d="M-14-12H14V-6H-14Z"/>
}

const bowl = "M-22-11H22Q20 0 12 0H-12Q-20 0-22-11Z"

view Rising(slots: F64) {
  <path class="dough rising" d="M-19-10a19 {min(6.0 + 2.5 * slots, 18.0)} 0 0 1 38 0Z"/>
  <path class="bowl" d={bowl}/>
}

view Loaves(recipe: Recipe) {
  gap = min(42.0, 140.0 / F64(recipe.loaves))

  for i in 0..recipe.loaves {
    <g transform="translate({(F64(i) - F64(recipe.loaves - 1) / 2.0) * gap} 0) scale(0.85)">
      <g class="fresh" style.animation-delay="{i * 50}ms"><Loaf bread={recipe.bread}/></g>
    </g>
  }
}

view Spoiled(was_mixed: Bool) {
  <g class="spoiled" transform="translate(-42 0)">
    if was_mixed {
      <path class="bowl" d={bowl}/>
      <path
        class="ooze"
        d="M-27-2Q-30-19-12-19Q0-13 10-19Q30-20 28-1Q22 3 20-8Q14-11 11-4Q6-2 4-9Q-12-12-19-7Q-21 4-27-2Z"
      />
      <path class="fumes" d="M-10-21q-4-4 0-7t0-7M9-22q-4-4 0-7t0-7"/>
    } else {
      <FlourSack/>
    }
    <text x="36" y="-6">
      if was_mixed { "spoiled" } else { "never mixed" }
    </text>
  </g>
}
