// What the narrator says. The voice stays level, the traders are good at their work, and the jokes
// are on the bread.
import ./errand { Errand }
import ./loaf { Loaf, Mark, full_price, mark_from }
import ./routes { Square, Turn }
import ./traders { Trader }

pub fn naira(amount: Int) -> Text { "₦{amount.with_commas()}" }

pub fn after_dusk(errand: Errand, dusk: Turn) -> Text {
  "{(errand.turn - dusk).with_noun("turn", "turns")} after dusk"
}

pub fn opening(dusk: Turn?) -> Text {
  deadline = if dusk is some(turn) {
    " Mama Senami counts her takings at dusk, on turn {turn}."
  } else {
    ""
  }

  "You are a loaf of Agege bread, worth {naira(full_price)}, in Mama Senami's canoe (@). Mr. Zosu"
    + " (Z) has ordered you, from the far side of Makoko. Reach him, and then get back to her as"
    + " the change. Each trader will do one favor per errand. You have no arms.{deadline}"
}

// Describes the pass that led from one state to the other.
pub fn handoff(before: Errand, after: Errand) -> Text {
  receiver = after.carrier()
  if before.is_change() { return receives_change(receiver) }
  if receiver == :customer { return delivery(after.loaf) }
  "{receives_loaf(receiver)} {consequence(receiver, before.loaf)}"
}

fn receives_loaf(trader: Trader) -> Text {
  match trader {
    :seller => "Mama Senami takes you back, and looks at you."
    :clinic => "Nurse Amina takes you between two house calls, and checks you over from habit."
    :beans => "Iya Bisi takes you with one hand and goes on serving with the other."
    :phones => "Chidi takes you without lifting the iron from a joint the size of a crumb."
    :timber => "Dossou, steering half a ton of planks, wedges you where you can't fall in."
    :fish => "Folake sets you beside a rack of the best smoked fish on the lagoon."
    :cloth => "Gbemi takes you mid-seam. She knows your measurements at a glance."
    :nets => "Kossi catches you as he catches everything, on the first try."
    :provisions => "Ngozi has two hundred kinds of goods in one canoe, and finds you a place."
    :peppers => "Peace sets you between two perfect pyramids of peppers. Neither one moves."
    :corn => "Risi keeps a charcoal fire going in a wooden boat, and puts you next to it."
    :school => "Teacher Tunde has eleven pupils aboard and a lesson on tenths. He takes a slice."
    :water => "Wale brings six full drums of water alongside without spilling any."
    :customer => "Mr. Zosu puts down his adze and looks you over."
  }
}

// `loaf` is as it was before the ride.
fn consequence(trader: Trader, loaf: Loaf) -> Text {
  is_protected = mark_from(trader) is some(mark) and loaf.is_protected_from(mark)
  match trader {
    :seller => "That was her one favor. You have been returned to the manufacturer."
    :clinic => "You have no pulse. This is normal for you."
    :beans => "She adds a ladle of ewa agoyin. You are now the less important half of a meal."
    :phones => "You are the only thing aboard that can't be made to work."
    :timber => "It works. You are now somewhat flatter."
    :fish if is_protected => "The bag holds. You experience the fish only as scenery."
    :fish => "You absorb it, as you do everything. You are now smoked. A cat has noticed."
    :cloth => "They are the same all the way along."
    :nets => "You do not put up much of a fight."
    :provisions => "She ties you into a nylon bag. It is the first thing you have ever owned."
    :peppers => "You are the blandest thing she has ever carried."
    :corn if loaf.marks.has(:damp) => "You dry out, and are now warm. You take the credit."
    :corn => "You are now warm, and could be mistaken for fresh."
    :school => "You are now somewhat shorter."
    :water if is_protected => "The drums sweat in the heat. The bag takes care of it."
    :water => "The drums sweat in the heat, and you are built like a sponge. You are now damp."
    :customer => ""
  }
}

table verdict(mark: Mark) -> Str {
  :shorter    => "He is a boatbuilder, and can see that you are short."
  :smoked     => "He asks if you were ever a fish."
  :damp       => "He has pulled drier things out of a bilge."
  :flatter    => "He sights along you, and finds you true but thin."
  :bagged     => "He keeps the bag."
  :warm       => "He notes that you are warm."
  :with_beans => "He is very pleased with the beans."
}

fn delivery(loaf: Loaf) -> Text {
  verdicts = Mark.all.filter(mark => loaf.marks.has(mark)).map(mark => "{verdict(mark)}")
  opinion = if verdicts.is_empty() {
    "You are exactly what he ordered."
  } else {
    verdicts.join(" ")
  }

  "{receives_loaf(:customer)} {opinion} He counts out {naira(loaf.price())} in small notes, and"
    + " your point of view goes with them. You are now the change. What happens to the loaf is no"
    + " longer your concern."
}

pub fn seller_whereabouts(left_at: Square, now_at: Square) -> Text {
  if now_at == left_at {
    "Mama Senami (S) has been all the way around since you left her."
  } else {
    "Mama Senami (S) is not where you left her."
  }
}

fn receives_change(trader: Trader) -> Text {
  match trader {
    :seller => "Mama Senami takes you, counts you once, and goes on with her round."
    :clinic => "Nurse Amina takes you, and then washes her hands. She knows where money has been."
    :beans => "Iya Bisi keeps you well away from the beans. You are no longer their type."
    :phones => "Chidi could have sent you by phone in four seconds. He doesn't mention it."
    :timber => "Dossou tucks you under a plank. You were already flat."
    :fish => "Folake puts you in her dry tin. The smoke finds nothing in you to work with."
    :cloth => "Gbemi folds you along the grain. You have never looked this good."
    :nets => "Kossi clips you to his cap. It is the highest position you have held."
    :provisions => "Ngozi keeps you apart from her own takings, which are a good deal larger."
    :peppers => "Peace knows your total from the weight. You had hoped to be more mysterious."
    :corn => "Risi puts you at the far end from the fire. You are more flammable than you were."
    :school => "Teacher Tunde's class adds you up, and hands all of you back. You were too easy."
    :water => "Wale keeps you in the one dry pocket that he maintains for the purpose."
    :customer => "Mr. Zosu has already paid."
  }
}

const loaf_musings: List<Text> = [
  "You wait. It is your main skill.",
  "You go on being bread.",
  "Everybody else here is working.",
  "You consider helping to paddle.",
  "You rose once, this morning. That was all of it.",
  "A passing egret looks at you, and decides against it.",
  "You are a little staler, in a way that only you would notice.",
]

const cat_musings: List<Text> = [
  "The cat keeps pace along the walkways.",
  "You smell of fish. You had always assumed that you'd smell of bread.",
  "There are two cats now.",
  "The cat is waiting at the next house. It has read the routes.",
  "Somebody calls from a window to ask the price of the fish. They mean you.",
]

const change_musings: List<Text> = [
  "You wait. You do not earn interest.",
  "You count yourself. It comes out the same.",
  "You miss having a crust.",
  "You are in circulation.",
  "People say that change is hard. You are mostly limp.",
  "Nobody has tried to eat you for some time. You feel overlooked.",
  "You hold your value, for now.",
]

// `earlier_waits` picks the remark, so that none comes twice in a row.
pub fn waited(turns: Turn, after: Errand, earlier_waits: Int) -> Text {
  musings = if after.is_change() {
    change_musings
  } else if after.loaf.marks.has(:smoked) {
    cat_musings
  } else {
    loaf_musings
  }

  musing = musings[earlier_waits % musings.size]
  if turns == 1 { musing } else { "{turns} turns go by. {musing}" }
}

pub fn went_back() -> Text { "That didn't happen. Bread has a short memory." }

pub fn farewell() -> Text { "You stop. It makes no visible difference." }

pub fn stranding(errand: Errand) -> Text {
  if errand.is_change() {
    "No chain of favors leads back to Mama Senami. You have become savings."
  } else if errand.has_favor(:seller) {
    // Mr. Zosu may still be in reach, but only by spending the seller's favor on the way.
    "No chain of favors leads to Mr. Zosu and back. You have become ballast."
  } else {
    "Mama Senami has no favor left for the change. You have become stock."
  }
}

pub fn no_way_home() -> Text { "There's no way home from here." }

pub fn too_late() -> Text { "You can't be home by dusk." }

// `best` is how the best trip that's in time ends.
pub fn ending(errand: Errand, best: Errand, dusk: Turn? = none) -> Text {
  price = errand.loaf.price()
  best_price = best.loaf.price()
  more = if dusk is none { "more" } else { "more by dusk" }
  comparison = if dusk is some(turn) and errand.is_late(dusk) {
    "That is {after_dusk(errand, turn)}. The takings have been counted without you."
  } else if price < best_price {
    "Another loaf could have brought {naira(best_price)}. Nobody brings this up."
  } else if errand.turn > best.turn {
    "No loaf could have brought {more}, though one could have done it in {best.turn} turns."
  } else {
    "No loaf could have brought {more}, or brought it sooner. You were carried the whole way."
  }

  cat = if errand.loaf.marks.has(:smoked) { " The cat has moved in with Mr. Zosu." } else { "" }
  "You are home: {naira(price)}, in {errand.turn} turns, on the strength of {errand.favors.size}"
    + " favors. {comparison}{cat}"
}
