# Reviews

## 2027-01-08, of 72d6223

**No bug found.** I built the page and drove it in Chromium, with mouse, key and touch events.

### What I tried

- 16 matches of 4 between two people, around random special orders, on all three lengths of list. That was 1,000 bookings, with Undo and reloads among them. A separate search of all the plans agreed with every + and ×, batch's standing, clash, card, preview of what's spoiled or squeezed, blame, count of loaves and total. The order never moved.
- The ticket's cases 2 and 3, the starts in case 4, an order past 7:00, one in the last slot, one that leaves recipes out and one that can't be dealt. I chose an order by the keys too, and looked at windows 390, 780 and 1280 wide.
- A match against Pip with two tabs open: finished, undone, finished again and replaced. It counted once. A tab that left the page and came back showed the newer game.
- Holding Enter and Space on Undo, Hint, New morning and a start, and double clicks and taps on the buttons that move a game on. None booked, dealt or moved on twice.
- Saves that were cut short, had an illegal move or had an order that doesn't fit, and storage that was full or blocked. The page said so each time.
- A tab still running the page from before special orders. It said that it couldn't save, and left the newer game alone.
- A hint on Market day's first move, which took 0.3 seconds.

### For the owner to decide

None of these is counted as a bug. README.md names each gap, or its cause.

1. **Some orders that end by 7:00 aren't dealt.** The ticket says that an order goes with any length of list, drawn as usual. With the mixer from 3:00 for 120 minutes, challah and sourdough are left out, and Market day is refused. The dialog explains both. That's the price of "no batch starts a morning spoiled", and the ticket doesn't say which should give way.
2. **A list can be impossible from the start, with no warning.** Take the oven from 5:00 for 80 minutes, where Blue has sourdough, brioche and pita. No two of them clash, but there's no way to bake all three. Blue's card says 16 in play, and no row warns. Only pairs are judged, as README.md says, but this may surprise someone who sets a friend a puzzle.
3. **Rolling the site back ends a game with a special order.** I saved such a match, and loaded the page as built at 65ee0e2. It said that the game couldn't be read, kept the record, and set the text aside at the first booking. Going forward again didn't bring the match back.
4. **A save that's cut short loses the whole record.** With the last character gone, 3 won against Odile became 0, and the notice spoke only of the game. The record's own part of the text was whole, so README.md could be read as promising to keep it. But a browser is unlikely to cut a save short.
5. **With two tabs in sight, both may book the rival's answer.** In 28 of 60 tries, one tab showed a booking for under 50 ms, and then the other tab's in its place. The tabs always ended up agreeing, and no person's booking was lost.
