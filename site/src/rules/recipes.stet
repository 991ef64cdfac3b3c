// The bakery's recipes. Every time here is in slots.
import ./equipment { Station }
import ./slots { Span }

pub table Task | station: Station | label: Str | doing: Str {
  mix          | :mixer           | "Mix"      | "mixing"
  fold         | :bench           | "Fold"     | "folding"
  shape        | :bench           | "Shape"    | "shaping"
  bake         | :oven            | "Bake"     | "baking"
}

// Nothing takes more than half the morning.
pub type Length = Int where 1 <= it <= 12
pub type Wait = Int where 0 <= it <= 12

// After a step, its dough has to rise for `min_rise`, and spoils if it's left beyond `max_rise`.
pub data Step { task: Task, length: Length, min_rise: Wait = 0, max_rise: Wait = 0 }

// How long after this step's start the next one may start.
pub fn Step.soonest_next(self) -> Span { @length + @min_rise }
pub fn Step.latest_next(self) -> Span { @length + @max_rise }

pub table Bread | label: Str {
  pita          | "Pita"
  pretzel       | "Pretzel"
  soda          | "Soda bread"
  focaccia      | "Focaccia"
  bagel         | "Bagel"
  baguette      | "Baguette"
  brioche       | "Brioche"
  ciabatta      | "Ciabatta"
  rye           | "Rye"
  challah       | "Challah"
  croissant     | "Croissant"
  sourdough     | "Sourdough"
}

// No recipe makes more than a dozen loaves, so no count of them can overflow.
pub type Loaves = Int where 1 <= it <= 12

pub data Recipe { bread: Bread, loaves: Loaves, steps: List<Step> } where steps.size >= 1

fn work(task: Task, length: Length, rise: (Wait, Wait)) -> Step {
  Step { task, length, min_rise: rise.0, max_rise: rise.1 }
}

fn bake(length: Length) -> Step { Step { task: :bake, length } }

table steps_for(bread: Bread) -> List<Step> {
  :pita      => [work(:mix, 1, (2, 5)), work(:shape, 1, (1, 4)), bake(1)]
  :pretzel   => [work(:mix, 1, (2, 5)), work(:shape, 2, (1, 3)), bake(1)]
  :soda      => [work(:mix, 2, (1, 3)), bake(3)]
  :focaccia  => [work(:mix, 1, (2, 6)), work(:shape, 1, (1, 4)), bake(2)]
  :bagel     => [work(:mix, 3, (2, 4)), work(:shape, 2, (1, 3)), bake(2)]
  :baguette  => [work(:mix, 2, (3, 6)), work(:shape, 2, (2, 3)), bake(2)]
  :brioche   => [work(:mix, 3, (3, 5)), work(:shape, 1, (2, 5)), bake(3)]
  :ciabatta  => [work(:mix, 1, (2, 5)), work(:fold, 1, (1, 4)), work(:shape, 1, (1, 4)), bake(2)]
  :rye       => [work(:mix, 1, (3, 5)), work(:shape, 1, (2, 4)), bake(4)]
  :challah   => [work(:mix, 2, (3, 6)), work(:shape, 3, (2, 4)), bake(3)]
  :croissant => [work(:mix, 1, (2, 5)), work(:fold, 1, (2, 5)), work(:shape, 2, (2, 4)), bake(2)]
  :sourdough => [work(:mix, 2, (4, 7)), work(:shape, 2, (3, 6)), bake(4)]
}

// A recipe that's harder to fit in makes more loaves.
table loaves_of(bread: Bread) -> Loaves {
  :pita                  => 2
  :pretzel or :focaccia  => 3
  :soda or :bagel        => 4
  :baguette or :ciabatta => 5
  :brioche or :rye       => 6
  :challah or :croissant => 7
  :sourdough             => 8
}

pub fn Bread.recipe(self) -> Recipe {
  Recipe { bread: self, loaves: loaves_of(self), steps: steps_for(self) }
}
