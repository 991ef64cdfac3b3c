// Deals each baker a list of recipes.
import random { Rng }
import ./recipes { Bread }

pub const most_recipes = 5

pub table Workload | label: Str     | recipes_each: Size {
  quiet            | "Quiet Monday" | 3
  busy             | "Busy Friday"  | 4
  market           | "Market day"   | most_recipes
}

pub data Deal { blue: List<Bread>, red: List<Bread> }
  where 1 <= blue.size <= most_recipes and 1 <= red.size <= most_recipes

fn loaves_in(breads: [Bread]) -> Int { breads.sum(bread => Int(bread.recipe().loaves)) }

// Two lists that share no recipe, and make the same number of loaves. Each has its largest first.
pub fn deal(workload: Workload, edit rng: Rng) -> Deal {
  count = workload.recipes_each
  loop {
    breads = rng.sample(Bread.all, 2 * count)
    blue = breads[..count].sorted_by(bread => -bread.recipe().loaves)
    red = breads[count..].sorted_by(bread => -bread.recipe().loaves)
    if loaves_in(blue) == loaves_in(red) { return Deal { blue, red } }
  }
}
