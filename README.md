# Bread Out, Change Back

A turn-based dungeon whose rooms are moving canoes in Makoko. You are a loaf. Get handed from boat
to boat until you reach Mr. Zosu, become the change that he pays, and get back to Mama Senami, who
has moved. Each trader does one favor per errand, so the quickest way out leaves you no way home.

    stet build
    tmp/main              # a random map
    tmp/main 1            # the map for seed 1
    tmp/main 1 --plain    # without color, as when NO_COLOR is set

## Playing
Type one command on each line. Its first letter is enough, and a boat goes by its letter, its trader
or its cargo. On seed 1, try `boats`, `route K`, `wait K` and `pass K`.

| Command | What it does |
|-|-|
| `pass F` | Hands you to boat F. Plain `pass` will do if only one boat can take you. |
| `wait`, or Enter | Waits one turn. |
| `wait F`, `next` | Waits until F is alongside, or until any boat with a favor is. |
| `boats` | Lists the traders, what their cargo does to a loaf, and who they meet. |
| `route F` | Draws F's route, and lists its moves and meetings. |
| `undo`, `start` | Goes back to just before your last pass, or to the beginning. |
| `clue` | Gives the next pass on the best way home. |
| `map`, `help`, `quit` | Shows the map with its key, lists the commands, or ends the game. |

On the map, `@` on magenta is your canoe, and your destination is green. Other boats are capitals
on white while they have a favor to give, and small letters on black after that. The arrow is a
boat's next move.

A loaf starts at ₦1,500. Smoked fish, water drums, timber and the school canoe lower that, beans and
a warm brazier raise it, and a nylon bag keeps off smoke and damp. The ending compares what you
brought home, and how soon, with the best that the map allows.

## How sure it is
**Proved**
- A pass works exactly when the two boats' squares share an edge and the receiver still has a favor.
  A refused pass changes nothing, and waiting changes only the turn.
- Nobody does two favors in one errand.
- A pass makes you the change exactly when it's to the customer, and gets you home exactly when it
  takes the change to the seller. Nothing after delivery alters your worth, which is always above 0.
- When the game works out two boats' next meeting, they really are side by side then, and not
  sooner. If it finds none, they never meet. Printing it is only tested.

**Checked on every run**
- A map is dealt only after a round trip on it has been replayed by the real rules. It's proved that
  no map skips this check. A seed that finds no map in 200 layouts gets seed 0's, which is tested.

**Only tested**
- Boats follow their printed routes, move a square at a time, and never collide or cross a house.
- Clues, the best trip and being stranded agree with playing every move on every turn, on small maps.
- The prices, the drawing, the narration, the commands and undo.
