import ./helpers { played }

// A letter for each slot, and one more for opening time.
fn story(batch: Batch, free_time: FreeTime) -> Text {
  letters = List.filled_by(slot_count + 1, slot => match stage_at(batch, free_time, slot) {
    :unmixed => "."
    :working(task, _) => task.name.first_bytes(1)
    :rising(_) => "~"
    :baked => "!"
    :spoiled => "x"
  })

  letters.join("")
}

test "booked dough is baked, and stranded dough spoils after its longest rise" {
  game = played([:pita], [:rye], [(0, 1), (1, 0), (0, 6), (1, 4), (0, 9)])
  expect story(game.batches[0], game.free_time) == ".m~~~~s~~b!!!!!!!!!!!!!!!"
  expect story(game.batches[1], game.free_time) == "m~~~s~~~~xxxxxxxxxxxxxxxx"
  expect [9, 10, 24].map(slot => loaves_by(game, :blue, slot)) == [0, 2, 2]
  expect loaves_by(game, :red, 24) == 0
}

test "whatever isn't baked when the shop opens is lost" {
  game = played([:pita], [:rye], [(0, 21)])
  expect story(game.batches[0], game.free_time) == ".....................m~~x"

  var no_oven = copy game.free_time
  no_oven.reserve(:oven, 0, slot_count)
  expect story(game.batches[1], no_oven) == "........................x"
}

test "a batch that could still be booked is never shown spoiled" {
  game = played([:pita], [:rye], [(0, 1)])
  expect story(game.batches[0], game.free_time) == ".m~~~~~~~~~~~~~~~~~~~~~~~"
  expect story(game.batches[1], game.free_time) == "........................."
}

test "bread that comes out as the shop opens still counts" {
  game = played([:soda], [:rye], [(0, 18), (1, 23), (0, 21)])
  expect [23, 24].map(slot => loaves_by(game, :blue, slot)) == [0, 4]
}
