import test_tabs { BrowserTab, css, open_tab, role, wait }
import ../pages { no_matches, open_morning, open_saved, records }

with test_tabs

test "the game outlasts a reload, and the rival answers once though two tabs are open" {
  tab = open_tab("/")
  other = open_tab("/")
  tab.click("Start at 3:00")
  tab.reload()
  wait(10s)
  expect tab.count(css(".block")) == 2 and other.count(css(".block")) == 2
}

test "a saved morning whose bookings overlap is set aside" {
  tab = open_morning([:brioche], [:rye], [(0, 0), (1, 1)])
  expect tab.count(css(".block")) == 0 and tab.is_visible("Sourdough")
}

test "the rival still answers when the morning can't be saved" {
  tab = open_tab("/")
  tab.click("Start at 3:00")
  tab.set_storage_full(true)
  expect pages.prompt(tab)[0] == "Pip is thinking…"
  wait(10s)
  expect pages.prompt(tab)[0] == "Your turn. The sourdough needs the bench for 20 minutes."
}

test "a saved morning with two pitas against one is set aside, and a new one can be played" {
  text = `{"deal":{"blue":["pita","pita"],"red":["pita"]},"first":"blue","moves":[]}`
  tab = open_tab("/")
  tab.store(:local, "round", text)
  if each(false, true) { tab.reload() }
  expect tab.texts(css(".baker-blue .title strong")) == ["Sourdough", "Brioche", "Pita"]
  tab.click("Start at 3:00")
  expect tab.count(css(".block:not(.trial)")) == 1
  expect tab.stored(:local, "round.unread") == text
}

const other_tabs_morning = `{"deal":{"blue":["brioche"],"red":["rye"]},"first":"blue",`
  + `"moves":[{"batch":0,"start":0},{"batch":1,"start":5}]}`

// A tab that's frozen, or in the back/forward cache, doesn't hear what the others save.
test "a tab that has fallen behind shows the newer game, and doesn't erase it" {
  tab = pages.open_finished()
  tab.click("Run the morning")
  tab.click("Skip")
  tab.store(:local, "round", other_tabs_morning, is_heard: false)

  button = each("Undo", "Swap lists", "Deal the recipes")
  if button == "Deal the recipes" { tab.click("Play again") }
  tab.click(button)
  expect tab.stored(:local, "round") == other_tabs_morning
  expect tab.count(css(".block")) == 2
}

test "a new morning asks again before it ends a game from another tab" {
  tab = open_tab("/")
  tab.store(:local, "round", other_tabs_morning, is_heard: false)
  tab.click("New morning")
  tab.click("Deal the recipes")
  expect tab.is_visible("There’s a newer game from another tab. Deal again to end it.")
  tab.click("Deal the recipes")
  expect tab.count(css("dialog, .block")) == 0 and tab.count(css(".recipe")) == 6
}

test "Undo and a new morning still work when the morning can't be saved" {
  tab = open_tab("/")
  tab.set_storage_full(true)
  tab.click("Start at 3:00")
  expect tab.count(css(".block")) == 1

  button = each("Undo", "Deal the recipes")
  if button == "Deal the recipes" { tab.click("New morning") }
  tab.click(button)
  expect tab.count(css("dialog, .block")) == 0
}

const game_lost = "Your saved game couldn’t be read, so this is a new one."

const both_lost =
  "Your saved game and your record of matches couldn’t be read, so both start afresh."

fn says_unreadable(tab: BrowserTab) -> Bool {
  tab.texts(role(:alert)).any(alert => alert == game_lost or alert == both_lost)
}

test "a saved game that can't be read is reported until the next booking" {
  text = each("junk", "", other_tabs_morning.replace(`"start":5`, `"start":1`))
  tab = open_saved(text)
  expect tab.texts(css(".baker-card h2")) == ["You", "Pip"] and tab.count(css(".block")) == 0
  expect tab.texts(css(".baker-blue .title strong")) == ["Sourdough", "Brioche", "Pita"]
  tab.click("Later")
  expect tab.texts(role(:alert)) == [both_lost]

  tab.click("Book it")
  expect not says_unreadable(tab) and tab.stored(:local, "round.unread") == text
  tab.reload()
  expect not says_unreadable(tab)
  tab.click("Undo")
  expect not says_unreadable(tab)
}

test "a booking or a deal ends that report, even if the morning can't be saved" {
  tab = open_saved("junk")
  tab.set_storage_full(each(false, true))
  button = each("Start at 3:00", "Deal the recipes")
  if button == "Deal the recipes" { tab.click("New morning") }
  tab.click(button)
  expect not says_unreadable(tab)
}

test "a first visit or a good save is never reported as unreadable" {
  tab = if each(false, true) { open_saved(other_tabs_morning) } else { open_tab("/") }
  expect not says_unreadable(tab)
}

test "an open game goes on if its save turns unreadable, and isn't called a new one" {
  tab = pages.open_standoff()
  tab.store(:local, "round", "junk", is_heard: each(true, false))
  expect tab.count(css(".block")) == 4 and not says_unreadable(tab)
  tab.click("Start at 4:30")
  tab.reload()
  expect tab.count(css(".block")) == 5 and not says_unreadable(tab)
}

test "a match that was saved before special orders loads as it was" {
  tab = open_saved(
    `{"stet_version":2,"today":{"rival":"baker","deal":{"blue":["baguette","soda","focaccia"],`
      + `"red":["ciabatta","bagel","pretzel"]},"first":"red","moves":[{"batch":4,"start":10},`
      + `{"batch":0,"start":0},{"batch":4,"start":16}],"setup":"cafe_order"},"length":"four",`
      + `"earlier":[{"blue":5,"red":12}],"past":{"counts":[[["baker","won"],1]]}}`
  )
  expect tab.count(role(:alert)) == 0
  expect tab.texts(css(".scoreboard"))
    == ["Morning 2 of 4 Kitchen: Café order Morning 1: 5–12 Total You 5 Odile 12"]
  expect tab.count(css(".job")) == 3 and tab.count(css(".block")) == 3
  expect pages.label_of(tab, ".station-oven .job") == "Café order: the shop’s job 5:30–5:50"
  expect pages.label_of(tab, ".station-bench .block") == "Bagel: shaping 5:40–6:00"
  expect records(tab)[1] == "1 won, 0 lost, 0 tied"
}

const three_won = "3 won, 0 lost, 0 tied"

const save_with_record = `{"stet_version":2,"today":{"rival":"baker",`
  + `"deal":{"blue":["brioche"],"red":["rye"]},"first":"blue",`
  + `"moves":[{"batch":0,"start":0},{"batch":1,"start":5}],"setup":"empty"},`
  + `"length":"two","earlier":[],"past":{"counts":[[["baker","won"],3]]}}`

test "a save that's cut short, or is nonsense, says that the record is lost, until a booking" {
  tab = open_saved(each(save_with_record.first_bytes(save_with_record.size - 1), "nonsense"))
  expect tab.texts(role(:alert)) == [both_lost] and records(tab)[1] == no_matches
  tab.click("Start at 3:00")
  expect tab.count(role(:alert)) == 0
}

test "a whole save with an illegal booking loses just the game, and says just that" {
  tab = open_saved(save_with_record.replace(`"start":5`, `"start":1`))
  expect tab.texts(role(:alert)) == [game_lost] and records(tab)[1] == three_won
}

type Damage = cut_short | one_missing

test "wherever an unreadable save is damaged, the notice names the record just when that's lost" {
  set_time_limit(480s)
  whole = save_with_record.replace("brioche", "muffin")
  damage = each(Damage.cut_short, :one_missing)
  tab = open_tab("/")

  // Every character of the record is tried, and every tenth of the game before it.
  record_at = whole.bytes.find_bytes(`"past"`) else panic("the save has a record")
  for at in 0..whole.size {
    if at < record_at and at % 10 != 0 { continue }
    rest: Str = if damage == :cut_short { "" } else { whole[at + 1..] }
    tab.store(:local, "round", "{whole[..at]}{rest}")
    tab.reload()
    shown = (tab.texts(role(:alert)).join(" "), records(tab)[1])
    expect shown == (game_lost, three_won) or shown == (both_lost, no_matches)
  }
}

test "a tab that had no save to read a record from says so if an unreadable one arrives" {
  tab = open_tab("/")
  tab.store(:local, "round", save_with_record.replace("brioche", "muffin"))
  expect tab.texts(role(:alert)) == [both_lost] and records(tab)[1] == no_matches
}

test "a record whose counts can't be found is lost, but an empty one is kept" {
  unreadable = save_with_record.replace("brioche", "muffin")
  expect open_saved(unreadable.replace("counts", "ounts")).texts(role(:alert)) == [both_lost]
  expect open_saved(unreadable.replace(`[["baker","won"],3]`, "")).texts(role(:alert))
    == [game_lost]
}

// Morning 3 of 4, around a special order, with two bookings and with 3 won against Odile.
const third_morning = `{"stet_version":2,"today":{"rival":"baker",`
  + `"deal":{"blue":["brioche"],"red":["rye"]},"first":"blue",`
  + `"moves":[{"batch":0,"start":0},{"batch":1,"start":5}],`
  + `"setup":{"special_order":{"station":"oven","start":21,"length":3}}},"length":"four",`
  + `"earlier":[{"blue":8,"red":7},{"blue":3,"red":2}],"past":{"counts":[[["baker","won"],3]]}}`

test "a match is written back under the same key, in the same words as it was read" {
  tab = open_saved(third_morning)
  expect records(tab)[1] == three_won
  tab.click("Start at 4:00")
  expect tab.stored(:local, "round")
    == third_morning.replace(`"start":5}`, `"start":5},{"batch":0,"start":6}`)
}

test "a readable game whose record is misspelt opens with an empty record, and no notice" {
  (name, misspelt) = each(("past", "pst"), ("counts", "ounts"))
  tab = open_saved(third_morning.replace(name, misspelt))
  expect tab.is_visible("Morning 3 of 4") and tab.count(css(".block")) == 2
  expect tab.count(role(:alert)) == 0 and records(tab)[1] == no_matches
}
