# Reviews

## 2027-01-08, of 72d6223

**No bug found.** I built the page and drove it in Chromium, with mouse, key and touch events.

### What I tried

- 16 matches of 4 between two people, around random special orders, on all three lengths of list. That was 1,000 bookings, with Undo and reloads among them. A separate search of all the plans agreed with every + and ×, batch's standing, clash, card, preview of what's spoiled or squeezed, blame, count of loaves and total. The order never moved.
- The ticket's cases 2 and 3, the starts in case 4, an order past 7:00, one in the last slot, one that leaves recipes out and one that can't be dealt. I chose an order by the keys too, and looked at windows 390, 780 and 1280 wide.
- A match against Pip with two tabs open: finished, undone, finished again and replaced. It counted once. A tab that left the page and came back showed the newer game.
- Holding Enter and Space on Undo, Hint, New morning and a start, and double clicks and taps on the buttons that move a game on. None booked, dealt or moved on twice.
- Saves that were cut short, had an illegal move or had an order that doesn't fit, and storage that was full or blocked. The page said so each time.
- A tab still running the page from before special orders. It said that it couldn't save, and left the newer game alone.
- A hint on Market day's first move, which took 0.3 seconds.

### For the owner to decide

None of these is counted as a bug. README.md names each gap, or its cause.

1. **Some orders that end by 7:00 aren't dealt.** The ticket says that an order goes with any length of list, drawn as usual. With the mixer from 3:00 for 120 minutes, challah and sourdough are left out, and Market day is refused. The dialog explains both. That's the price of "no batch starts a morning spoiled", and the ticket doesn't say which should give way.
2. **A list can be impossible from the start, with no warning.** Take the oven from 5:00 for 80 minutes, where Blue has sourdough, brioche and pita. No two of them clash, but there's no way to bake all three. Blue's card says 16 in play, and no row warns. Only pairs are judged, as README.md says, but this may surprise someone who sets a friend a puzzle.
3. **Rolling the site back ends a game with a special order.** I saved such a match, and loaded the page as built at 65ee0e2. It said that the game couldn't be read, kept the record, and set the text aside at the first booking. Going forward again didn't bring the match back.
4. **A save that's cut short loses the whole record.** With the last character gone, 3 won against Odile became 0, and the notice spoke only of the game. The record's own part of the text was whole, so README.md could be read as promising to keep it. But a browser is unlikely to cut a save short.
5. **With two tabs in sight, both may book the rival's answer.** In 28 of 60 tries, one tab showed a booking for under 50 ms, and then the other tab's in its place. The tabs always ended up agreeing, and no person's booking was lost.

## 2027-01-08, a second review, of cc8ab02

**No bug found.** I drove the built page in Chromium, where the review above didn't go.

### What I tried

- About 5,900 random clicks, taps, keys and reloads, at 1280 and 390 wide, which made 1,500 bookings. Nothing panicked, and the timeline always had as many bookings as the save. In games with a friend, Enter, Space and Book it booked just the start that was shown.
- The played morning at every ten minutes of 15 games, in all five kitchens. Each batch, machine, job's sign and count of loaves agreed with a separate model.
- Saves written by the pages built at 1a4d763 and 65ee0e2. One was the ticket's case 7, on morning 2 of 4 with 1 won against Odile. Both loaded as they were. I also played case 6's match against Pip to the end.
- 6,500 previews at 390 by 800, in matches of 6 with three recipes each and no clash. The prompt never hid a row.
- Shortcuts inside both dialogs, typing "bench" and "40 minutes" into the order's choices, and U with Ctrl, Alt or Meta. None changed the game.
- Storage that fills up during a game and then has room again. Play went on, and the next booking saved all of it.
- README.md's counts of orders that leave recipes out (37) or are refused (0, 1 and 19). A separate search gave the same.
- Windows from 320 to 1920 wide, dark mode and forced colors.

### For the owner to decide

None of these is counted as a bug. They add to the five above.

1. **Enter on a choice can end a match while the warning is out of sight.** In a window of 1366 by 650, during a match of 4, open New morning, go to Special order by the keys, and press Enter as if to choose it. That deals a single morning, and the match can't be got back. "This ends the match you’re in." is there, but below the part of the dialog that shows. Two presses of Enter on the New morning button end a match too. Enter is the usual way to send a form, but README.md says that New morning warns first.
2. **With forced colors, as in Windows' contrast themes, the windows can't be seen.** The recipes' rows lose all their pale and solid bars, and bookings don't show whose they are. New morning doesn't show which rival, length of list, kitchen or number of mornings is chosen. I saw this in Chromium's emulation. No ticket asks for that mode, though one asked for steps that can be told apart without color.
3. **Play can put Undo under the pointer.** At 1366 by 650, finish a Market day match, run the morning, pause, and scroll to the bottom. Click Play, and a second or two later click the same spot to pause. The page has jumped to the top, so that click is on Undo. Against Pip it took back three bookings, and 1 won became 0, with no Redo. The left end of Run the morning does the same. A quick double click is safe.
4. **New morning opens with the focus on Pip, whoever is chosen.** In a game against Gaspard, the focus ring is on Pip while Gaspard is the one that's marked.
