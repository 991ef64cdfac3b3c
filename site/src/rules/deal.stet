// Deals each baker a list of recipes.
import json { Json }
import random { Rng }
import ./kitchen { Kitchen }
import ./recipes { Bread }

pub const most_recipes = 5

// New morning's "How long are the lists?"
pub table Workload | label: Str     | recipes_each: Size {
  quiet            | "Quiet Monday" | 3
  busy             | "Busy Friday"  | 4
  market           | "Market day"   | most_recipes
}

// The two lists of a single morning, or of a pair of mornings in a match. These rules are also
// tested when a saved match is read, which is set aside if its deal breaks one.
pub type Deal { pub readonly blue: List<Bread>, pub readonly red: List<Bread> }
  where 1 <= blue.size <= most_recipes and 1 <= red.size <= most_recipes
  // No recipe is dealt twice, whether to one baker or to both.
  claim has_no_repeats(@blue) and has_no_repeats(@red)
  claim every bread in @blue { not @red.has(bread) }
  // The two lists make the same number of loaves.
  claim @blue.sum(bread => Int(bread.recipe().loaves))
    == @red.sum(bread => Int(bread.recipe().loaves))

pub Deal is Json

fn has_no_repeats(breads: [Bread]) -> Bool {
  claim result == breads.all_distinct(bread => bread)

  every later in 0..breads.size {
    every earlier in 0..later { breads[earlier] != breads[later] }
  }
}

fn loaves_in(breads: [Bread]) -> Int { breads.sum(bread => Int(bread.recipe().loaves)) }

// It's none if the lists break a rule of dealing.
pub fn even_deal(blue: [Bread], red: [Bread]) -> Deal? {
  claim if result is some(even) { even.blue == blue and even.red == red }

  if not (1 <= blue.size <= most_recipes and 1 <= red.size <= most_recipes) { return none }
  if not has_no_repeats(blue) or not has_no_repeats(red) { return none }
  if blue.any(bread => red.has(bread)) or loaves_in(blue) != loaves_in(red) { return none }
  Deal { blue, red }
}

// Lists of some other length can only have been saved by hand.
pub fn Deal.workload(self) -> Workload {
  claim every workload: Workload {
    if workload.recipes_each == @blue.size { result == workload }
  }

  Workload.all.first_where(it => it.recipes_each == @blue.size) else Workload.quiet
}

pub fn Deal.swapped(self) -> Deal {
  claim result.blue == @red and result.red == @blue

  Deal { blue: @red, red: @blue }
}

// No batch of these lists would start a morning in this kitchen spoiled.
pub fn Deal.fits(self, kitchen: Kitchen) -> Bool {
  @blue.all(bread => kitchen.has_room_for(bread)) and @red.all(bread => kitchen.has_room_for(bread))
}

// Whether these batches can give Blue and Red this many more each, and cancel Blue's lead in
// loaves.
fn can_even_out(loaves: [Int], blue: Int, red: Int, lead: Int) -> Bool {
  if blue == 0 and red == 0 { return lead == 0 }
  if loaves.size < blue + red { return false }

  (first, rest) = (loaves[0], loaves[1..])
  (blue > 0 and can_even_out(rest, blue - 1, red, lead + first))
    or (red > 0 and can_even_out(rest, blue, red - 1, lead - first))
    or can_even_out(rest, blue, red, lead)
}

// Whether the recipes that fit this kitchen can make two even lists of this length.
pub fn can_deal(workload: Workload, kitchen: Kitchen) -> Bool {
  loaves = kitchen.breads().map(bread => Int(bread.recipe().loaves))
  can_even_out(loaves, workload.recipes_each, workload.recipes_each, 0)
}

// Each list has its largest batch first.
pub fn deal(workload: Workload, edit rng: Rng, kitchen: Kitchen = :empty) -> Deal {
  require can_deal(workload, kitchen)
  claim result.blue.size == workload.recipes_each and result.red.size == workload.recipes_each
  claim result.fits(kitchen)

  count = workload.recipes_each
  choices = kitchen.breads()
  loop {
    breads = rng.sample(choices, 2 * count)
    blue = breads[..count].sorted_by(bread => -bread.recipe().loaves)
    red = breads[count..].sorted_by(bread => -bread.recipe().loaves)
    if even_deal(blue, red) is some(even) { return even }
  }
}

// New lists of the same length, for a match's next pair of mornings. If the kitchen has no even
// deal of that length, these are played again. Only lists that were saved by hand can come to that.
pub fn Deal.dealt_afresh(self, kitchen: Kitchen, seed: u64) -> Deal {
  claim if can_deal(@workload(), kitchen) {
    count = @workload().recipes_each
    result.fits(kitchen) and result.blue.size == count and result.red.size == count
  } else {
    result == self
  }

  if not can_deal(@workload(), kitchen) { return self }
  var rng = random.new(seed)
  deal(@workload(), edit rng, kitchen: kitchen)
}
