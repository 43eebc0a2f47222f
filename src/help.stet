// What the game says about how to play it.
import ./commands { Verb }

pub const first_steps: Str =
  "Type `next` to wait for a boat, `boats` to plan, or `help` for the rest."

table usage_and_meaning(verb: Verb) -> (Str, Str) {
  :pass  => ("pass F", "get handed to boat F (just `pass` if only one can take you)")
  :wait  => ("wait, wait F", "wait one turn (or press Enter), or until F is alongside")
  :next  => ("next", "wait until any boat with a favor is alongside")
  :boats => ("boats", "list the traders, their cargo and who they meet")
  :route => ("route F", "show where F goes and when (just `route` for your boat)")
  :trace => ("trace B K P", "show what passing to those boats in order would do")
  :map   => ("map", "show the map again, with its key")
  :undo  => ("undo", "go back to just before your last pass")
  :start => ("start", "start this errand again")
  :clue  => ("clue", "ask for the next pass on the best way home")
  :help  => ("help", "show this list")
  :quit  => ("quit", "stop being bread")
}

pub fn command_list() -> List<Text> {
  Verb.all.map(verb => {
    (usage, meaning) = usage_and_meaning(verb)
    "  {usage.pad_end(14)}{meaning}"
  })
}

pub const notes: Str = "A command can be just its first letter, as in `p f`, except `start`, which takes the whole word. Boats are alongside when their squares share an edge. A pass takes a turn, and uses up the receiver's favor for the whole errand, there and back. Looking is free. With `--dusk`, the game is a race to be home by the turn that the status line gives as dusk. `--dusk-at 178` is the race with dusk on turn 178, or on any other up to 999 that leaves time for a round trip."

pub const ways_back: Str = "`undo` takes back a pass, and `start` begins again."

pub fn map_key() -> Text {
  "@ is the canoe you're in. A capital letter is a trader with a favor to give, and a small letter is"
    + " one without. After it comes the boat's next move: ^ v < > or a dot for a stop."
}
