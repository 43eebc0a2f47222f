# Bread Out, Change Back

This is a turn-based puzzle for the terminal. It's a dungeon whose rooms are moving canoes in
Makoko, the waterside neighborhood in Lagos.

You are a loaf of bread. You get handed from boat to boat until you reach Mr. Zosu, who ordered you.
Then you become the change, which is the money that he pays, and have to get back to Mama Senami,
the seller, who has moved. Taking you aboard is a favor, and each trader does one favor per errand,
so the quickest way out leaves you no way home. The aim is to get home with as much money as you
can, and then as soon as you can.

Build the game with `stet build`, and start it in one of these ways. The number is a seed, which
picks the map.

    tmp/main                    # a random map
    tmp/main 1                  # the map for seed 1
    tmp/main 1 --plain          # without color, as when NO_COLOR is set
    tmp/main 1 --dusk           # the same map, as a race against dusk
    tmp/main 1 --dusk-at 178    # that race, with dusk on turn 178

## Your first errand
In this example, you type what follows `$` or `>`, and `...` stands for a map that's left out.

```text
$ tmp/main 1 --plain
BREAD OUT, CHANGE BACK (seed 1)

/\,,                  ~                     ~                 ,,,,,,,,,,
[]  ~ /\    /\/\,,/\/\    /\,,/\/\,,    ,,/\/\,,/\    /\/\,,          ==
||  /\[]~   [][]==[][]T^A^[]==[][]==    ==[][]==[]  ~ ||[]==    /\/\  ||
/\  ||||    ||||||||||    ||||||||||    ||||||||||DvC^  ||||    [][]  /\
[]  /\==        ~                     ~             ,,      ~   ||||  []
||  ||||          K>~ ,,              G>  ~                     /\==  ||
/\~         /\/\,,/\    ~ /\,,/\/\    /\,,/\/\~   /\,,/\/\,,    ||||~ ,,
[]/\,,/\    [][]==[]/\    ||==[][]    ||==[][]    []==[][]==FvZ^      ==
||[]==[]  ~ ||||||||||      ||||||      ||||||    ||||||||||  ,,/\/\,,||
/\||||||      ~         ,,      P<  /\                    ~   ==[][]==/\
[]/\/\,,          ~             N<  ||  ~                   R<||||||||[]
||[][]==    ,,/\/\,,/\~   /\/\,,/\      /\,,/\/\,,    ==/\/\  /\/\==/\||
/\||||||  B.==[][]==[]    [][]==[]==    []==[][]==    ||[]||  ||||||||,,
[]/\==/\@^  ||||||||||    ||||||||||    ||||||||||  ~   ||    /\==/\/\==
||||||||,,  ~                     ~   W.            ,,  ~   ,,||||||||||
Turn 0 | Loaf, ₦1,500 | With S Mama Senami (bread)
You are a loaf of Agege bread, worth ₦1,500, in Mama Senami's canoe (@). Mr.
Zosu (Z) has ordered you, from the far side of Makoko. Reach him, and then get
back to her as the change. Each trader will do one favor per errand. You have
no arms.
  B Iya Bisi (hot beans) is alongside in 1 turn
  K Kossi (nets) is alongside in 14 turns
  T Teacher Tunde (school canoe) is alongside in 33 turns
Type `next` to wait for a boat, `boats` to plan, or `help` for the rest.
```

Each square of the map is two characters wide. Your canoe is the `@` near the bottom left, and
Mr. Zosu's is the `Z` on the right. A boat is a capital letter while its trader has a favor to give,
and a small letter after that. The arrow beside it is its next move, and a dot means that it stays
put. The rest is houses, weeds and water. In color, your canoe is magenta and your destination is
green, and the other boats are on white until their favor is spent, and then on black.

Every trader paddles a fixed round, and you can be handed to a boat when its square shares an edge
with yours. Looking takes no time, so begin by asking who meets whom.

```text
> boats
  Trader                          Effect on a loaf        Meets
@ S Mama Senami (bread)                                   B* K* T
  K Kossi (nets)                                          P B S* T
  T Teacher Tunde (school canoe)  shorter -₦150           A K S
  B Iya Bisi (hot beans)          with beans +₦300        S* K
  P Peace (peppers)                                       N K A G
  N Ngozi (provisions)            bagged: no smoke, damp  P W
  A Nurse Amina (clinic canoe)                            T D P
  G Gbemi (tailoring)                                     D F W P
  W Wale (drinking water)         damp -₦300              R G N
  D Dossou (timber)               flatter -₦200           C G A
  F Folake (smoked fish)          smoked -₦400            Z R G C
  R Risi (roast corn)             warm +₦100, dries       F W
  C Chidi (phone repairs)                                 D Z F
  Z Mr. Zosu (boat repairs)                               F C
West to east. A small letter has no favor left. * is only while S is moving.
```

Iya Bisi comes by first. Wait for her, and get passed across, which takes a turn.

```text
> wait B
...
Turn 1 | Loaf, ₦1,500 | With S Mama Senami (bread)
You wait. It is your main skill.
  B Iya Bisi (hot beans) is alongside now: `pass B`
  K Kossi (nets) is alongside in 13 turns
  T Teacher Tunde (school canoe) is alongside in 32 turns
> pass B
...
Turn 2 | Loaf, with beans, ₦1,800 | With B Iya Bisi (hot beans)
Iya Bisi takes you with one hand and goes on serving with the other. She adds
a ladle of ewa agoyin. You are now the less important half of a meal.
  K Kossi (nets) is alongside in 6 turns
```

From here, K, T, A, D and C would get you to Mr. Zosu on turn 57, but the change would find no way
back among the boats that are left. `trace` lets you try a plan before you ride it. This one saves
C, D, A and T for the way home.

```text
> trace K P G F Z C D A T S
  K Kossi (nets) has you on turn 9, at ₦1,800
  P Peace (peppers) has you on turn 30, at ₦1,800
  G Gbemi (tailoring) has you on turn 45, at ₦1,800
  F Folake (smoked fish) has you on turn 60, at ₦1,400
  Z Mr. Zosu (boat repairs) has you on turn 73, at ₦1,400
  C Chidi (phone repairs) has you on turn 81, at ₦1,400
  D Dossou (timber) has you on turn 97, at ₦1,400
  A Nurse Amina (clinic canoe) has you on turn 107, at ₦1,400
  T Teacher Tunde (school canoe) has you on turn 119, at ₦1,400
  S Mama Senami (bread) has you on turn 130, at ₦1,400
That gets you home.
```

To ride it, type `wait K` and `pass K`, and then the same for each of the other boats. This shell
command plays the whole errand, and shows how it ends.

```text
$ for b in B K P G F Z C D A T S; do echo "wait $b"; echo "pass $b"; done | tmp/main 1 | tail -n 3
You are home: ₦1,400, in 130 turns, on the strength of 11 favors. Another loaf
could have brought ₦1,900. Nobody brings this up. The cat has moved in with
Mr. Zosu.
```

The ending compares what you brought home, and how soon, with the best that the map allows. Finding
the ₦1,900 trip is up to you, or to `clue`.

## Prices
A loaf starts at ₦1,500, and each cargo changes that once, as `boats` lists. Smoked fish, water
drums, timber and the school canoe lower the price, and beans and a warm brazier raise it. The order
of the boats matters, but the length of a ride doesn't. Ngozi's nylon bag keeps off smoke and damp
if you get it first, and Risi's brazier dries a loaf that's already damp. Cargo does nothing to the
change.

## Commands
Type one command on each line. Its first letter is enough, except for `start`, which takes the whole
word. A boat goes by its letter, its trader or its cargo, so `pass F`, `pass to Folake` and
`pass to a fish boat` all mean the same.

| Command | What it does |
|-|-|
| `pass F` | Hands you to boat F. Plain `pass` will do if only one boat can take you. |
| `wait`, or Enter | Waits one turn. |
| `wait F`, `next` | Waits until F is alongside, or until any boat with a favor is. |
| `boats` | Lists the traders, what their cargo does to a loaf, and who they meet. |
| `route F` | Draws F's route, and lists its moves and meetings. |
| `trace B K P` | Shows the turn and the price after each pass, if you rode those boats in order. |
| `undo`, `start` | Goes back to just before your last pass, or to the beginning. |
| `clue` | Gives the next pass on the best way home. |
| `map`, `help`, `quit` | Shows the map with its key, lists the commands, or ends the game. |

`trace` starts from where you are, takes each boat at the first chance, and stops at home or at a
boat that couldn't take you. It changes nothing.

## The race
With `--dusk`, Mama Senami counts her takings 12 turns after the map's quickest round trip gets
home. Being home on that very turn is in time. On seed 1, dusk is turn 142, so the ₦1,900 trip is
late and ₦1,400 is the best. `clue` and the ending go by the trips that are in time, and a `trace`
that gets you home says whether it's by dusk. Dusk stops nothing, so you can still finish late.

You're warned when your present destination can no longer have you by dusk. A loaf that Mr. Zosu
could still have by then isn't warned, even if the change would be late. Seeing that is the puzzle.

`--dusk-at 178` is the race with dusk on the turn that you choose, which on seed 1 makes the ₦1,900
trip just in time. It wins if `--dusk` is given too.

## Limits
**Choosing dusk.** `--dusk-at` takes a whole number from 1 to 999. Every race can be won, so a turn
before the seed's quickest round trip gets home is a bad argument, and you're told the earliest that
would do. On seed 1, that's 130. A number that doesn't follow `--dusk-at` is the seed, so
`--dusk 178` races on seed 178.

With no seed, the earliest dusk is 110. Any turn from 110 to 999 always starts a game, on a random
map that can be finished by then, and any earlier turn is a bad argument. Near 110, finding the map
can take a few seconds.

**Punctuation.** A comma counts as a space, and a curly apostrophe (’) as a straight one. `trace`
takes letters only, with spaces or commas between, as in `t b,k,p`.

**Saying what's passed.** Straight after `pass`, the word `bread`, `loaf`, `change` or `me`, with or
without `the`, means you. So `pass the bread` is plain `pass`, and `pass me to K` is `pass to K`. To
name the seller by her cargo, type `pass to bread`.

**The word `a`.** A bare `a`, in either case, is the ordinary word only before `boat` or `canoe`,
with nothing or just a cargo between, and never straight after `the`. Anywhere else it's Nurse
Amina's letter. So `pass to a fish boat` names Folake, and `pass A boat` names nobody. For Amina,
use `pass A`, `pass to A's boat` or `pass to the A boat`. A line that names two boats, as `pass A F`
does, is refused. But `pass boat A, boat F` and `pass A, fish boat` name only Folake, since the
comma counts as a space and the `A` is then the ordinary word.

## How sure it is
`stet prove` checks the proofs, and `stet test --scripts` runs the tests. A proof holds for every
map and every way of playing, while a test only tries some. The proofs cover what the game works
out, and they don't rule out a crash. They take what a way home is from src/ways.stet, and what a
loaf is worth from src/worth.stet.

### Proved, for any routes
- A pass works exactly when the two boats' squares share an edge and the receiver still has a favor.
  With no boat named, it works exactly when just one could take you.
- A refused pass changes nothing, not even what there is to undo. Nor does a line that isn't
  understood, or one whose first word is `trace` or `t`.
- If a reply doesn't draw the map, your errand is as it was, and so is what you can undo.
- Only a line whose first word is `start`, `restart`, `undo` or `u` can turn back the clock, or lose
  anything that you could have undone. `undo` takes back one pass at most.
- Nobody does two favors in one errand.
- A pass makes you the change exactly when it's to the customer, and gets you home exactly when it
  takes the change to the seller.
- What the cargo has done to you, and your price, follow from the order of the boats, by the rules
  for each cargo. Nothing after delivery alters your worth, which is always above 0.
- No command changes a route or moves dusk, and no house is built on a route.
- Two boats really are side by side at their next meeting, and not sooner. If the game finds no
  meeting, there won't be one.
- Waiting changes nothing in the errand but the turn. `next` stops at the first later turn when a
  pass works, and `wait F` at the first turn when F is alongside.
- Each pass in a trace comes at the first chance, with the turn and the price that `wait` and `pass`
  then give. A trace only stops early at home, or at a boat that could never take you.
- The message under the map never says that you're stranded while there's a way home, however long
  it would take.
- The best way home, which clues and the ending go by, can really be played. No other brings more,
  or the same sooner, and if none is found, there is none. In a race, the same holds among the ways
  that are in time.
- Every race has a round trip that's in time. Unless you choose it, dusk is 12 turns after the
  quickest one gets home, and choosing that turn makes exactly the same race.
- Choosing dusk gives a race with that dusk and the same routes. On a given map, a dusk is turned
  down exactly when no round trip would be in time.
- With no seed, a dusk from 1 to 999 is turned down exactly when it's before turn 110, and then no
  map is dealt first. With a seed, choosing the map and the dusk draws nothing at random.
- You're never told "You can't be home by dusk" while you still can. The game works out correctly
  whether your destination can still have you by dusk.

### Checked whenever a map is dealt
It's proved that no map skips these checks, and that passing them means what's said here.
- The map has a round trip.
- It has round trips at three or more prices, and none of them makes the quickest delivery.
- No boat jumps or shares a square with another, on any turn.

### Only tested
- A boat's square on a given turn is looked up correctly (`Route.at`). The proofs rely on that.
- Every seed gets a map, and always the same one. A seed that finds none in 200 layouts gets seed
  0's. A script wins 103 seeds through the built program, with no race, with `--dusk` and with
  `--dusk-at 999`.
- Boats stay on the map, and the seller moves for good.
- The arguments lead to the map and the dusk that they ask for. With no seed, the search always
  finds a map for a dusk from 110 on.
- What's printed is true. A model player (src/player.tests) reads the routes on turn 0, and checks
  later maps, routes, waits, refusals, clues, warnings and endings against them. It checks a trace
  by riding it, and what delivery says of Mama Senami by the maps that it was shown.
- A clue and the ending describe the best way home correctly, and a clue only says "There's no way
  home" when that's true.
- You're warned once your destination can't have you by dusk.
- No refusal draws the map, looking takes no turn, and only `quit` or getting home ends the game.
- `undo` and `start` put you where they should, and only they give favors back.
- Saying what's being passed never changes who gets it, and a line that names two boats is refused.
- The rest of what you type is read correctly, and runs the right command. The colors, the narration
  and the exit codes are right, and the example above runs as shown.
