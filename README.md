# Bread Out, Change Back

A turn-based dungeon whose rooms are moving canoes in Makoko. You are a loaf. Get handed from boat
to boat until you reach Mr. Zosu, become the change that he pays, and get back to Mama Senami, who
has moved. Each trader does one favor per errand, so the quickest way out leaves you no way home.

    stet build
    tmp/main                    # a random map
    tmp/main 1                  # the map for seed 1
    tmp/main 1 --plain          # without color, as when NO_COLOR is set
    tmp/main 1 --dusk           # the same map, as a race against dusk
    tmp/main 1 --dusk-at 178    # that race, with dusk on turn 178

## Playing
Type one command on each line. Its first letter is enough, except for `start`, which takes the whole
word. A boat goes by its letter, its trader or its cargo. On seed 1, try `boats`, `route K`,
`wait K` and `pass K`. A comma counts as a space, and a curly apostrophe (’) as a straight one.

| Command | What it does |
|-|-|
| `pass F` | Hands you to boat F. Plain `pass` will do if only one boat can take you. |
| `wait`, or Enter | Waits one turn. |
| `wait F`, `next` | Waits until F is alongside, or until any boat with a favor is. |
| `boats` | Lists the traders, what their cargo does to a loaf, and who they meet. |
| `route F` | Draws F's route, and lists its moves and meetings. |
| `trace B K P` | Shows the turn and the price after each pass, if you rode those boats in order. |
| `undo`, `start` | Goes back to just before your last pass, or to the beginning. |
| `clue` | Gives the next pass on the best way home. |
| `map`, `help`, `quit` | Shows the map with its key, lists the commands, or ends the game. |

Straight after `pass`, the word `bread`, `loaf`, `change` or `me`, with or without `the`, means you.
So `pass the bread` is plain `pass`, and `pass me to K` is `pass to K`. By her cargo, the seller
needs `pass to bread`.

A bare `a`, in either case, is the ordinary word only before `boat` or `canoe`, with nothing or just
a cargo between, and never straight after `the`. Anywhere else it's Nurse Amina's letter. So
`pass to a fish boat` names Folake, and `pass A boat` names nobody. For Amina, use `pass A`,
`pass to A's boat` or `pass to the A boat`. A line that names two boats, as `pass A F` does, is
refused. But `pass boat A, boat F` and `pass A, fish boat` name only Folake, since the comma counts
as a space and the `A` is then the ordinary word.

`trace` takes letters only, with spaces or commas between, as in `t b,k,p`. It starts from where you
are, takes each boat at the first chance, and stops at home or at a boat that couldn't take you. It
changes nothing.

On the map, `@` on magenta is your canoe, and your destination is green. Other boats are capitals
on white while they have a favor to give, and small letters on black after that. The arrow is a
boat's next move.

A loaf starts at ₦1,500. Smoked fish, water drums, timber and the school canoe lower that, beans and
a warm brazier raise it, and a nylon bag keeps off smoke and damp. The ending compares what you
brought home, and how soon, with the best that the map allows.

## The race
With `--dusk`, Mama Senami counts her takings 12 turns after the map's quickest round trip gets
home. Being home on that very turn is in time. On seed 1, dusk is turn 142, so the ₦1,900 trip is
late and ₦1,400 is the best. `clue` and the ending go by the trips that are in time, and a `trace`
that gets you home says whether it's by dusk. Dusk stops nothing, so you can still finish late.

`--dusk-at 178` is the race with dusk on the turn that you choose, which on seed 1 makes the ₦1,900
trip just in time. It takes a whole number from 1 to 999, and wins if `--dusk` is given too. Every
race can be won, so a turn before the seed's quickest round trip gets home is a bad argument, and
you're told the earliest that would do. On seed 1, that's 130. A number that doesn't follow
`--dusk-at` is the seed, so `--dusk 178` races on seed 178.

With no seed, the earliest is 110. Any turn from 110 to 999 always starts a game, on a random map
that can be finished by then, and any earlier turn is a bad argument. Near 110, finding the map can
take a few seconds.

You're warned when your present destination can no longer have you by dusk. A loaf that Mr. Zosu
could still have by then isn't warned, even if the change would be late. Seeing that is the puzzle.

## How sure it is
The proofs cover what the game works out. Reading what you type and printing the answer are only
tested, except where a rule below says otherwise. So is looking up a boat's square on a given turn
(`Route.at`), which the proofs rely on. They don't rule out a crash. They take what a way home is
from src/ways.stet, and what a loaf is worth from src/worth.stet.

**Proved, for any routes**
- A pass works exactly when the two boats' squares share an edge and the receiver still has a favor.
  With no boat named, it works exactly when just one could take you.
- A refused pass changes nothing, not even what there is to undo. Nor does a line that isn't
  understood, or one whose first word is `trace` or `t`.
- If a reply doesn't draw the map, your errand is as it was, and so is what you can undo. That no
  refusal draws the map, and that only `quit` or getting home ends the game, is only tested.
- Only a line whose first word is `start`, `restart`, `undo` or `u` can turn back the clock, or lose
  anything that you could have undone. `undo` takes back one pass at most.
- Nobody does two favors in one errand. That only `undo` and `start` give them back is tested.
- A pass makes you the change exactly when it's to the customer, and gets you home exactly when it
  takes the change to the seller.
- Your marks and your price follow from the order of the boats, by the rules for each cargo. Nothing
  after delivery alters your worth, which is always above 0.
- No command changes a route or moves dusk, and no house is built on a route.
- Two boats really are side by side at their next meeting, and not sooner. If the game finds no
  meeting, there won't be one.
- Waiting changes nothing in the errand but the turn. `next` stops at the first later turn when a
  pass works, and `wait F` at the first turn when F is alongside.
- Each pass in a trace comes at the first chance, with the turn and the price that `wait` and `pass`
  then give. A trace only stops early at home, or at a boat that could never take you.
- The message under the map never says that you're stranded while there's a way home, however long
  it would take. That a clue only says "There's no way home" when it's true is only tested.
- The best way home, which clues and the ending go by, can really be played. No other brings more,
  or the same sooner, and if none is found, there is none. In a race, the same holds among the ways
  that are in time. What a clue or the ending then says about it is only tested.
- Every race has a round trip that's in time. Unless you choose it, dusk is 12 turns after the
  quickest one gets home, and choosing that turn makes exactly the same race.
- Choosing dusk gives a race with that dusk and the same routes. On a given map, a dusk is turned
  down exactly when no round trip would be in time.
- With no seed, a dusk from 1 to 999 is turned down exactly when it's before turn 110, and then no
  map is dealt first. That the search always finds a map for the rest is only tested. With a
  seed, choosing the map and the dusk draws nothing at random.
- You're never told "You can't be home by dusk" while you still can. The game works out correctly
  whether your destination can still have you by dusk. That it then warns you is only tested.

**Checked whenever a map is dealt**

It's proved that no map skips these checks, and that passing them means what's said here.
- It has a round trip.
- It has round trips at three or more prices, and none of them makes the quickest delivery.
- No boat jumps or shares a square with another, on any turn.

**Only tested**
- That every seed gets a map, and always the same one. A seed that finds none in 200 layouts gets
  seed 0's. A script wins 103 seeds through the built program, with no race, with `--dusk` and with
  `--dusk-at 999`.
- Getting from the arguments to the map and the dusk that they ask for, and finding a random map for
  a chosen dusk.
- That what's printed is true. A model player (src/player.tests) reads the routes on turn 0, and
  checks later maps, routes, waits, refusals, clues, warnings and endings against them. It checks
  a trace by riding it, and what delivery says of Mama Senami by the maps that it was shown.
- That boats stay on the map, and that the seller moves for good.
- That saying what's being passed never changes who gets it, and that a line that names two boats is
  refused.
- The rest of reading commands and choosing what each one runs, that looking takes no turn, where
  `undo` and `start` put you, the colors, the narration and the exit codes.
