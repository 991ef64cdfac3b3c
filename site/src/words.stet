// The sentences that the page puts together: the prompt, the rows' warnings, the cards' advice, the
// verdicts, the record and New morning's notes. What the rivals say is in banter.stet.
import ./rules/batch { Baker, Batch }
import ./rules/clashes { Pair }
import ./rules/deal { Workload }
import ./rules/game { Game }
import ./rules/kitchen { Kitchen }
import ./rules/kitchen_choice { Ruling }
import ./rules/matches { total }
import ./rules/morning { Morning, Score }
import ./rules/outlook { Booking, Effect, Status }
import ./rules/recipes { Bread, Recipe }
import ./rules/record { Outcome, Record }
import ./rules/rival { Rival }
import ./rules/slots { slot_minutes }

pub fn name(morning: Morning, baker: Baker) -> Str {
  match (morning.rival, baker) {
    (none, :blue) => "Blue"
    (none, :red) => "Red"
    (some(_), :blue) => "You"
    (some(rival), :red) => rival.label
  }
}

fn is_you(morning: Morning, baker: Baker) -> Bool { baker == :blue and morning.rival is not none }

pub fn whose(morning: Morning, baker: Baker) -> Text {
  if is_you(morning, baker) { "your" } else { "{name(morning, baker)}’s" }
}

// The same, at the start of a sentence.
fn opening_whose(morning: Morning, baker: Baker) -> Text {
  if is_you(morning, baker) { "Your" } else { whose(morning, baker) }
}

pub fn bread_of(batch: Batch) -> Text { batch.recipe.bread.label.lower_ascii() }

fn listed(items: [Text]) -> Text {
  if items.size <= 2 { return items.join(" and ") }
  "{items[..items.size - 1].join(", ")} and {items[items.size - 1]}"
}

// Names batches as in "your pita and Pip's rye and pretzel".
fn batch_names(morning: Morning, game: Game, positions: [Size]) -> Text {
  batches = positions.map(position => game.batches[position])
  listed(Baker.all.filter_map(baker => {
    breads = batches.filter(batch => batch.baker == baker).map(bread_of)
    if breads.is_empty() { return none }
    "{whose(morning, baker)} {listed(breads)}"
  }))
}

fn losses(morning: Morning, game: Game, spoiled: [Size]) -> Text {
  loaves = spoiled.sum(position => Int(game.batches[position].recipe.loaves))
  "{batch_names(morning, game, spoiled)} ({loaves} loaves)"
}

pub fn instruction(morning: Morning, batch: Batch) -> Text {
  step = batch.next_step() else panic("the batch in hand has a step to book")
  owner = opening_whose(morning, batch.baker)
  minutes = step.length * slot_minutes
  "{owner} turn. The {bread_of(batch)} needs the {step.task.station.name} for {minutes} minutes."
}

// As in "Mix 20 min, rise 10–30, bake 30".
pub fn method(recipe: Recipe) -> Text {
  var parts = List<Text>()
  for index, step in recipe.steps {
    minutes = step.length * slot_minutes
    parts.push(
      if index == 0 { "{step.task.label} {minutes} min" } else { "{step.task.name} {minutes}" }
    )
    if index < recipe.steps.size - 1 {
      parts.push("rise {step.min_rise * slot_minutes}–{step.max_rise * slot_minutes}")
    }
  }

  parts.join(", ")
}

pub fn proposal(booking: Booking) -> Text {
  "{booking.task.label} the {booking.bread.label.lower_ascii()} {booking.time.clock_times()}?"
}

// Names this baker's pairs, as in "Your rye and pita couldn't both be baked, nor rye and bagel."
fn clash_forecast(morning: Morning, game: Game, baker: Baker, pairs: [Pair]) -> Text? {
  names = pairs
    .filter(pair => game.batches[pair.first].baker == baker)
    .map(pair => "{bread_of(game.batches[pair.first])} and {bread_of(game.batches[pair.second])}")
  first = try names.first()
  rest = names[1..].map(pair => ", nor {pair}").join("")
  "{opening_whose(morning, baker)} {first} couldn’t both be baked{rest}."
}

// What a move would do, where `next` is the game after it.
pub fn forecast(morning: Morning, game: Game, next: Game, effect: Effect) -> Text {
  baker = effect.booking.baker
  at_risk = outlook.at_risk(next, baker)
  harm = if not effect.spoiled.is_empty() {
    "That spoils {losses(morning, next, effect.spoiled)}."
  } else if not effect.squeezed.is_empty() {
    "That squeezes {batch_names(morning, next, effect.squeezed)}."
  } else {
    "That isn’t in {whose(morning, baker.other())} way."
  }

  var sentences: List<Text> = [harm]
  if not at_risk.is_empty() {
    sentences.push("It leaves {batch_names(morning, next, at_risk)} at risk.")
  }

  pairs = clashes.new_clashes(game, next)
  sentences.append(Baker.all.filter_map(owner => clash_forecast(morning, next, owner, pairs)))
  sentences.join(" ")
}

pub fn report(morning: Morning, game: Game, effect: Effect) -> Text {
  booking = effect.booking
  place = "the {booking.task.station.name} {booking.time.clock_times()}"
  booked = "{name(morning, booking.baker)} booked {place} for {booking.bread.label.lower_ascii()}"
  if effect.spoiled.is_empty() { return "{booked}." }
  "{booked}, which spoiled {losses(morning, game, effect.spoiled)}."
}

pub fn advice(game: Game, baker: Baker) -> Text {
  if outlook.tally(game, baker).in_play == 0 { return "You have nothing left to book." }
  if outlook.at_risk(game, baker).first() is some(own) {
    return "Watch your {bread_of(game.batches[own])}. One booking could spoil it."
  }

  if outlook.at_risk(game, baker.other()).first() is some(theirs) {
    return "Their {bread_of(game.batches[theirs])} is at risk. One booking of yours could spoil it."
  }

  if game.batches.all(batch => batch.baker != baker or batch.starts.is_empty()) {
    return "Book every step of a recipe to bake it. Most loaves by 7:00 wins."
  }

  "The pale bars show where each step still fits. Keep yours wide."
}

// A batch's badge, by how it stands and how it would if the start that's being tried were booked.
pub table badge(now: Status, if_booked: Status) -> Str? {
  :safe    | _        => "Safe"
  :spoiled | _        => "Spoiled"
  _        | :safe    => "Would be safe"
  _        | :spoiled => "Would spoil"
  _        | :at_risk => "At risk"
  _        | :open    => none
}

// It's none if this batch clashes with no other.
pub fn clash_warning(game: Game, position: Size) -> Text? {
  others = clashes.clashing_with(game, position)
  if others.is_empty() { return none }
  "Clashes with {listed(others.map(other => bread_of(game.batches[other])))}"
}

// Which booking spoiled this batch. It's none if the batch isn't spoiled.
pub fn epitaph(morning: Morning, effects: [Effect], position: Size) -> Text? {
  booking = (try effects.first_where(effect => effect.spoiled.has(position))).booking
  if booking.batch == position { return "Given up" }

  culprit = "{whose(morning, booking.baker)} {booking.bread.label.lower_ascii()}"
  "Shut out by {culprit} ({booking.task.station.name}, {booking.time.clock_times()})"
}

// Both verdicts are worded here. Their claims spell the sentences out again, so as to check it.
fn announce(morning: Morning, blue: Int, red: Int, tie: Str, prize: Str) -> Text {
  if blue == red { return "{tie}, at {blue} loaves each." }

  winner: Baker = if blue > red { :blue } else { :red }
  wins = if is_you(morning, winner) { "win" } else { "wins" }
  "{name(morning, winner)} {wins}{prize}, {max(blue, red)} loaves to {min(blue, red)}."
}

pub fn verdict(morning: Morning, game: Game) -> Text {
  // The baker with more loaves is named as the winner, and equal counts are a tie.
  claim every baker: Baker {
    (own, others) = (game.loaves(baker), game.loaves(baker.other()))
    if own > others {
      verb = if is_you(morning, baker) { "win" } else { "wins" }
      result == "{name(morning, baker)} {verb}, {own} loaves to {others}."
    } else if own == others {
      result == "It’s a tie, at {own} loaves each."
    }
  }

  announce(morning, game.loaves(:blue), game.loaves(:red), tie: "It’s a tie", prize: "")
}

pub fn match_verdict(morning: Morning, scores: [Score]) -> Text {
  // The baker with more loaves in all is named as the winner, whoever won more mornings.
  claim every baker: Baker {
    (own, others) = (total(scores, baker), total(scores, baker.other()))
    if own > others {
      verb = if is_you(morning, baker) { "win" } else { "wins" }
      result == "{name(morning, baker)} {verb} the match, {own} loaves to {others}."
    } else if own == others {
      result == "The match is tied, at {own} loaves each."
    }
  }

  (blue, red) = (total(scores, :blue), total(scores, :red))
  announce(morning, blue, red, tie: "The match is tied", prize: " the match")
}

pub fn record_against(record: Record, rival: Rival) -> Text {
  Outcome.all.map(outcome => "{record.count(rival, outcome)} {outcome.name}").join(", ")
}

// Names the recipes that aren't dealt in this kitchen. It's none if there's room for them all.
pub fn left_out(kitchen: Kitchen) -> Text? {
  breads = Bread.all.filter(bread => not kitchen.has_room_for(bread))
  if breads.is_empty() { return none }

  names = listed(breads.map(bread => bread.label.lower_ascii()))
  "The order leaves no room for {names}, which won’t be dealt."
}

// Why New morning won't deal. It's none if it will.
pub fn refusal(ruling: Ruling, workload: Workload) -> Text? {
  match ruling {
    :too_late => "The order has to be finished by 7:00."
    :no_even_lists(_) => "The other recipes can’t make two even lists of {workload.recipes_each}. "
      + "Choose shorter lists, or change the order."
    :accepted(_) => none
  }
}
