// Each step's task, length and rise, in slots.
fn times_of(bread: Bread) -> Text {
  steps = bread.recipe().steps
  steps.map(it => "{it.task.name} {it.length} ({it.min_rise}-{it.max_rise})").join(", ")
}

// Saved mornings replay by these times, and `stet check` can't see that. Changing a row can cost
// people their game, so add a new bread instead.
test times_of {
  :pita      => "mix 1 (2-5), shape 1 (1-4), bake 1 (0-0)"
  :pretzel   => "mix 1 (2-5), shape 2 (1-3), bake 1 (0-0)"
  :soda      => "mix 2 (1-3), bake 3 (0-0)"
  :focaccia  => "mix 1 (2-6), shape 1 (1-4), bake 2 (0-0)"
  :bagel     => "mix 3 (2-4), shape 2 (1-3), bake 2 (0-0)"
  :baguette  => "mix 2 (3-6), shape 2 (2-3), bake 2 (0-0)"
  :brioche   => "mix 3 (3-5), shape 1 (2-5), bake 3 (0-0)"
  :ciabatta  => "mix 1 (2-5), fold 1 (1-4), shape 1 (1-4), bake 2 (0-0)"
  :rye       => "mix 1 (3-5), shape 1 (2-4), bake 4 (0-0)"
  :challah   => "mix 2 (3-6), shape 3 (2-4), bake 3 (0-0)"
  :croissant => "mix 1 (2-5), fold 1 (2-5), shape 2 (2-4), bake 2 (0-0)"
  :sourdough => "mix 2 (4-7), shape 2 (3-6), bake 4 (0-0)"
}
