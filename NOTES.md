# Notes

## Rules that must always hold
1. A pass works exactly when the two boats are side by side and the receiver still has a favor to
   give. Nobody does two favors in one errand, and delivery doesn't give any back.
2. A line that's refused, whether it's a pass or anything else, costs me nothing: no turn, no favor,
   and nothing that I could have undone.
3. Routes never cheat. A boat is where its route said it would be, whatever I do, and it never
   jumps, crosses a house or shares a square with another boat.
4. Every seed allows a round trip, and the same seed always gives the same map. Whether a game
   starts depends on my arguments, and never on luck.
5. I'm a loaf until the customer has me, and the change from then on. I only win by reaching the
   seller as the change.
6. Every map can be finished by its dusk, and nothing that I do moves dusk. Choosing dusk never
   changes a seed's map, routes or prices, and choosing the turn that `--dusk` would have picked
   gives exactly the game that `--dusk` gives.
7. I'm never told that I'm stranded while there's still a way, or that I can't be home by dusk while
   I still can.
8. `trace` changes nothing and never lies: riding its chain gives exactly those turns and prices.
9. What delivery says of Mama Senami agrees with the maps that I was shown.
10. Saying what's being passed never changes who gets it, and a line that names two boats never
    hands me to either.

## Other rules
These are the ones that neither SPEC.md nor README.md gives.

### The errand
- The seller and the customer have one favor each, like everybody else. A loaf that's handed back to
  the seller uses hers up, and the change then has no way home.
- Every round takes 24 turns. The seller spends the first 16 moving to hers, and never returns to
  where she started, so meetings on her way there don't come again.
- I'm told that I'm stranded when my present destination is out of reach, or when the seller's favor
  is spent or would have to be on the way to the customer. Any other loaf that can't get home isn't
  told until delivery, unless it asks for a clue. Being stranded doesn't end the game.
- On delivery I'm told that the seller isn't where I left her only if she's on another square.
  Where I left her is her square on the turn when I was last passed out of her boat, not counting
  passes that I took back.

### The race
- With no seed, `--dusk-at` draws a seed, and counts on from it to the first map that can be finished
  by then. After 999,999 comes 0.
- If `--dusk-at` is given twice, only its last value is read.
- The warning about dusk ends every scene that it applies to, but if I'm stranded, I'm told only
  that. A loaf isn't warned even if Mr. Zosu could only have it on dusk's own turn, or by spending
  the seller's favor on the way.
- If only late ways are left, a clue says so, and follows the best of those. A late ending says how
  late it is, and isn't compared with other trips.

### Commands
- Undo and clues cost nothing. With no pass to take back, `undo` goes back to turn 0.
- `hint` and `restart` work for `clue` and `start`. Beginning again asks nothing, and a line whose
  first word is `s` or `S` only prints "Type `start` in full to begin again, or `pass S` for Mama
  Senami."
- A line of commas with no word at all is refused as an unknown command, and doesn't wait a turn.
- `route` lists the meetings that begin in the next 48 turns, each to its end.
- Where `trace` stops at a boat that couldn't take me, it says what `pass` would if I'd be in it or
  its favor would be spent, or else what `wait` would. It says nothing of what lies beyond its last
  boat.
- With no letters, or with any other word, such as `BK` or `B.`, `trace` only says how to use it,
  even if that word comes after I'd be home.

### Naming a boat
- Any boat may be called a boat or a canoe, but those words alone don't name one. "Boat repairs"
  always names Mr. Zosu, so `pass Chidi, boat repairs` names two boats.
- Periods, parentheses and "'s" around a name don't matter, in whichever order they come. With a
  space between, as in `pass K .`, they're a word that names nobody.
- `a.`, `(a)` and `a's` aren't bare, so they always name Nurse Amina. After a bare `a`, any word of
  a cargo counts as that cargo, as in `a smoked boat`, but `seller` and `customer` don't.
- A pass that says what's passed gets the reply that it would without those words, even if it says
  so twice: `pass me the bread` is plain `pass`. Capitals and periods don't matter there, but
  `pass (bread)` and `pass the bread's canoe` name the seller.

### Output and exit codes
- The map is in color even in a pipe, unless `--plain` or NO_COLOR says otherwise.
- Getting home, `quit` and the end of the input all exit with 0. A bad argument or unreadable input
  exits with 2, output that couldn't be written with 101, and a closed pipe with 141.
