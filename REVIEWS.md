# Reviews

## 2027-01-06, a second look at the same code (9e12c81)

One small bug, in reading a boat's name. The narration bug in the review below is still there.

### Bug: `pass to A's boat` says that there's no such boat
- **Input:** `printf "wait A\npass to A's boat\n" | tmp/main 5 --plain`. Nurse Amina (A) is
  alongside on turn 3, and has her favor.
- **Right answer:** she takes the loaf. A boat goes by its letter, and NOTES.md says that any boat
  may be called a boat or a canoe, and that "'s" around a name doesn't matter. `pass to A's` works,
  and so does `pass to K's boat` on seed 1. Unlike "a boat", "A's boat" can't mean just any boat.
- **What it did:** it printed "There's no such boat. Name one by its letter, its trader or its
  cargo." So do `pass A's canoe`, `wait A's boat`, `route (A) canoe` and `route the A boat`. Those
  ways of naming a boat work for the other 13 letters. The harm is slight, since the refusal costs
  nothing.

### For the owner to decide
- **`--dusk 178` plays seed 178, with dusk on turn 133.** It's an easy slip for `--dusk-at 178`. The
  opening does show both numbers, and with a seed as well, it's refused.
- **The mistyped `--dusk-a 178` gets "Did you mean --dusk?",** which leads straight to that slip.

### What was tried
- What's drawn, on 4,000 seeds, with up to 40 random waits and passes on each. Every square of every
  map, each boat's color and arrow, the path and stops that `route` draws, its moves and meetings
  from later turns, and who meets whom in `boats` all agreed with the routes printed on turn 0. One
  `route` line was 81 characters wide, and none was wider.
- 30,000 seeds in a row with `--dusk`. All the maps differed, and each had a clue that was in time.
  Dusk ran from turn 106 to 201, and the slowest took 0.3 seconds.
- The last two tickets' promise that other replies stay as they were. On 300 seeds, random play
  printed the same as the builds from before `--dusk-at` (with and without `--dusk`) and from before
  `--dusk`.
- 1,020 ways of naming a boat, and 23 odd sets of arguments.
- A terminal, with Ctrl-D on an empty line and in the middle of one, Ctrl-C and an arrow key.
- Reading the narration of a whole late race, on seed 1.

## 2027-01-06, after `--dusk-at` (7868efe)

One small bug, in the narration. Nothing was found in passes, routes, prices or dusk.

### Bug: delivery says that the seller isn't where you left her, when she is
- **Input:** `for b in D K S C N A T R Z; do echo "wait $b"; echo "pass $b"; done | tmp/main 364 --plain`.
  The loaf is handed back to Mama Senami, and leaves her again on turn 34, when she's on the fifth
  square of the top row. On delivery, on turn 82, the map shows her on that same square.
- **Right answer:** "Mama Senami (S) has been all the way around since you left her." NOTES.md says
  "I'm told that the seller isn't where I left her only if she's on another square."
- **What it did:** it printed "Mama Senami (S) is not where you left her." That's only true of the
  first time that the loaf left her, on turn 0. Seed 46 does the same with `B S K D R N T A Z`.
  The harm is slight, since such an errand is already lost.

### For the owner to decide
- **A dusk that's too early is refused.** The ticket takes 1 to 999, but `1 --dusk-at 129` exits
  with 2. This is the open question in NOTES.md.
- **With no seed, the same early dusk works on some runs and not on others.** Of 12 runs each,
  `--dusk-at 105` was refused 10 times, 110 once, and 115 never.
- **A bad `--dusk-at` is ignored if another follows it.** `1 --dusk-at soon --dusk-at 178` plays.
- **A loaf that's bound to be late or stranded may not be told until delivery.** The ticket keeps
  that for dusk, and `clue` says so at once.
- **A few natural lines are refused,** at no cost: `pass to a fish boat`, `pass the bread, to K`,
  `pass Kossi’s boat` with a curly apostrophe, `pass (Kossi)'s boat` and `trace, K`. The last two
  stretch NOTES.md's lines on parentheses and extra commas.

### What was tried
- The 22 given cases, which all match.
- A separate model, which knows only the first map and the printed routes, played 183,000 random
  lines on 505 seeds, including the largest and smallest. Each seed had no dusk, the earliest
  allowed, `--dusk`'s turn, a random trip's own turn, the turn before that, and 999. Positions,
  passes, prices, meetings, undo, traces, warnings, stranding, endings and each clue's price and turn
  all agreed. Choosing `--dusk`'s turn printed the same game, and a dusk one turn too early was
  refused with the right turn.
- About 40 odd sets of arguments, and about 90 odd lines, with CRLF, bad UTF-8 and up to 50 MB in one.
- 100,000 waits in a row, a last line with no newline, closed input, a full disk, a closed pipe, and
  the game piped into itself.
