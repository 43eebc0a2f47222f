// What you're worth after some favors, worked out from their order alone. Only claims use these
// definitions. They repeat the prices on purpose, so that a slip in loaf.stet can't change both.
import ./loaf { Mark }
import ./traders { Trader }

spec fn comes_before(favors: [Trader], first: Trader, second: Trader) -> Bool {
  any later, trader in favors { trader == second and favors[..later].has(first) }
}

spec fn carried_loaf(favors: [Trader], trader: Trader) -> Bool {
  favors.has(trader) and not comes_before(favors, :customer, trader)
}

pub spec fn is_marked(favors: [Trader], mark: Mark) -> Bool {
  match mark {
    :shorter => carried_loaf(favors, :school)
    :flatter => carried_loaf(favors, :timber)
    :bagged => carried_loaf(favors, :provisions)
    :warm => carried_loaf(favors, :corn)
    :with_beans => carried_loaf(favors, :beans)
    :smoked => carried_loaf(favors, :fish) and not comes_before(favors, :provisions, :fish)
    :damp => carried_loaf(favors, :water)
      and not comes_before(favors, :provisions, :water)
      and not (carried_loaf(favors, :corn) and comes_before(favors, :water, :corn))
  }
}

spec fn naira_if(favors: [Trader], mark: Mark, naira: Int) -> Int {
  if is_marked(favors, mark) { naira } else { 0 }
}

pub spec fn worth_after(favors: [Trader]) -> Int {
  opaque

  1500
    - naira_if(favors, :shorter, 150)
    - naira_if(favors, :flatter, 200)
    - naira_if(favors, :damp, 300)
    - naira_if(favors, :smoked, 400)
    + naira_if(favors, :warm, 100)
    + naira_if(favors, :with_beans, 300)
}

pub proof fn change_keeps_its_worth(favors: [Trader], more: [Trader]) {
  require favors.has(:customer) and every trader in more { not favors.has(trader) }
  claim worth_after(favors + more) == worth_after(favors)
}
