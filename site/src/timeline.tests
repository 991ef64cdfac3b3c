// No claim says what a view draws, so this reads the timeline back and compares it with the model.
import random
import test_tabs { BrowserTab, css }
import ./pages
import ./rules/batch { Batch }
import ./rules/deal { deal }
import ./rules/game { Game, Move }
import ./rules/helpers { special_order }
import ./rules/kitchen { Kitchen }
import ./rules/model
import ./rules/slots { clock_time }

with test_tabs

fn times(start: Int, end: Int) -> Text { "{clock_time(start)}–{clock_time(end)}" }

// The selector matches one element for each label, and no others.
fn expect_labels(tab: BrowserTab, selector: Str, labels: [Text]) {
  expect tab.count(css(selector)) == labels.size
  for label in labels {
    expect tab.count(css("{selector}[aria-label='{label}']")) == 1
  }
}

fn window_labels(batch: Batch, plans: [List<Int>]) -> List<Text> {
  var labels = List<Text>()
  for index in batch.starts.size..batch.recipe.steps.size {
    step = batch.recipe.steps[index]
    var start = 0
    for slot in 0..=24 {
      if plans.any(plan => plan[index] <= slot < plan[index] + step.length) { continue }
      if start < slot { labels.push("{step.task.label} within {times(start, slot)}") }
      start = slot + 1
    }
  }

  labels
}

fn expect_batch_is_drawn(tab: BrowserTab, game: Game, batch: Batch) {
  bread = batch.recipe.bread
  row = ".baker-{batch.baker.name} #recipe-{bread.name}"
  plans = model.plans_of(game, batch)
  expect (tab.texts(css("{row} .standing")) == ["Spoiled"]) == plans.is_empty()
  expect tab.count(css("{row} .epitaph")) == Int(plans.is_empty())
  expect_labels(tab, "{row} .window", window_labels(batch, plans))

  var booked = List<Text>()
  for index, start in batch.starts {
    task = batch.recipe.steps[index].task
    time = times(start, start + batch.recipe.steps[index].length)
    booked.push("{task.label} at {time}")
    block = ".equipment .station-{task.station.name} .block.baker-{batch.baker.name}"
    expect tab.count(css("{block}[aria-label='{bread.label}: {task.doing} {time}']")) == 1
  }

  expect_labels(tab, "{row} .booked", booked)
}

// While a move is only being tried, "Spoiled" and "Safe" still go by what's booked.
fn expect_badges_while_trying(tab: BrowserTab, game: Game, move: Move) {
  next = game.after(move) else panic("it's allowed")
  for position, batch in game.batches {
    badge = tab.texts(css("#recipe-{batch.recipe.bread.name} .standing")).first()
    later = next.batches[position]
    fits = not model.plans_of(game, batch).is_empty()
    expect (badge == "Spoiled") == not fits
    expect (badge == "Safe") == batch.is_booked()
    expect (badge == "Would spoil") == (fits and model.plans_of(next, later).is_empty())
    expect (badge == "Would be safe") == (later.is_booked() and not batch.is_booked())
  }
}

fn expect_clashes_are_drawn(tab: BrowserTab, game: Game) {
  for position, batch in game.batches {
    warning = tab.texts(css("#recipe-{batch.recipe.bread.name} .clash p")).join("")
    for at, other in game.batches {
      expect warning.contains(other.recipe.bread.name) == model.do_clash(game, position, at)
    }
  }
}

fn button_for(game: Game, move: Move) -> Text {
  batch = game.batches[move.batch]
  can_finish = model.plans_of(game, batch).any(plan => plan[batch.starts.size] == move.start)
  "Start at {clock_time(move.start)}" + if can_finish { "" } else { ", spoiling the batch" }
}

test "through a whole game, the bars and the buttons match a search of all the plans" {
  set_time_limit(120s)
  (seed, kitchen) = each(
    (0, Kitchen.empty),
    (1, Kitchen.empty),
    (2, Kitchen.empty),
    (3, Kitchen.empty),
    (4, Kitchen.cafe_order),
    (5, Kitchen.cold_oven),
    (6, Kitchen.wedding_cake),
    (7, special_order(:bench, "4:10", 100)),
  )
  var rng = random.new(seed)
  lists = deal(:quiet, edit rng, kitchen: kitchen)
  var game = Game(lists.blue, lists.red, kitchen: kitchen)
  tab = pages.open_morning(lists.blue, lists.red, [], kitchen: kitchen)
  while rng.choice(game.moves()) is some(move) {
    step = game.batches[move.batch].next_step() else panic("it has a move")
    tab.click(game.batches[move.batch].recipe.bread.label)
    buttons = game.moves().filter(it => it.batch == move.batch).map(it => button_for(game, it))
    expect tab.count(css(".opening")) == buttons.size
    expect_labels(tab, ".station-{step.task.station.name} .opening button", buttons)

    tab.hover(button_for(game, move))
    expect_badges_while_trying(tab, game, move)
    expect_clashes_are_drawn(tab, game)

    tab.click(button_for(game, move))
    game.play(move)
    expect tab.count(css(".block")) == game.batches.sum(batch => Int(batch.starts.size))
    for batch in game.batches { expect_batch_is_drawn(tab, game, batch) }
  }

  expect tab.is_visible("Run the morning")
}
