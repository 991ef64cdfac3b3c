import ./game { Game }
import ./helpers { every_special_order, special_order }
import ./model

fn times_of(kitchen: Kitchen) -> Text {
  kitchen.jobs().map(job => "{job.station.name} {job.time().clock_times()}").join(", ")
}

// Saved mornings replay by these times, and `stet check` can't see that. Changing a row can cost
// people their game, so add a new kitchen instead.
test times_of {
  :empty        => ""
  :cafe_order   => "mixer 3:30–3:50, bench 4:30–4:50, oven 5:30–5:50"
  :cold_oven    => "oven 3:00–5:00"
  :wedding_cake => "mixer 3:00–3:20, oven 4:30–5:00, bench 5:40–6:20"
}

test "every recipe fits in every standard kitchen" {
  expect not Batch(:blue, each(Bread.all).recipe()).is_spoiled(each(standard_kitchens).free_time())
}

expect times_of(special_order(:bench, "6:30", 30)) == "bench 6:30–7:00"

test "the recipes that fit around each special order match a search of all the plans" {
  set_time_limit(120s)
  orders = every_special_order()
  for kitchen in orders {
    game = Game([], [], kitchen: kitchen)
    expect kitchen.breads()
      == Bread.all.filter(bread => not model.plans_of(game, Batch(:red, bread.recipe())).is_empty())
  }

  expect orders.size == 666 and orders.count(kitchen => kitchen.breads() != Bread.all) == 37
}
