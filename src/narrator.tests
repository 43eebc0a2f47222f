import ./fixtures { moorings }

// Passes you along the boats, and returns the errand.
fn after(picture: [Str], receivers: [Trader]) -> Errand {
  var errand = Errand.new()
  for receiver in receivers { errand.pass(moorings(picture), receiver) }
  errand
}

fn last_handoff(picture: [Str], receivers: [Trader]) -> Text {
  handoff(after(picture, receivers[..receivers.size - 1]), after(picture, receivers))
}

test "the school takes a slice of the loaf, and none of the change" {
  expect last_handoff(["ST"], [:school]).ends_with("You are now somewhat shorter.")
  expect last_handoff(["SZT"], [:customer, :school]).contains("hands all of you back")
}

test "the narrator says what really happened to the loaf" {
  expect last_handoff(["SF"], [:fish]).contains("You are now smoked.")
  expect last_handoff(["SNF"], [:provisions, :fish]).contains("The bag holds.")
  expect last_handoff(["SW"], [:water]).contains("You are now damp.")
  expect last_handoff(["SNW"], [:provisions, :water]).contains("The bag takes care of it.")
  expect last_handoff(["SWR"], [:water, :corn]).contains("You dry out")
}

test "delivery gives the reasons and the price" {
  expect last_handoff(["SFZ"], [:fish, :customer]).contains("ever a fish. He counts out ₦1,100 ")
  expect last_handoff(["SZ"], [:customer]).contains("what he ordered. He counts out ₦1,500 ")
}

test "the ending compares the trip with the best one" {
  picture = ["SF", "KZ"]
  best = after(picture, [:nets, :customer, :fish, :seller])
  smoked = after(picture, [:fish, :customer, :nets, :seller])
  var slow = copy best
  slow.wait_until(9)

  expect ending(best, best).starts_with("You are home: ₦1,500, in 4 turns")
  expect ending(best, best).contains("or brought it sooner")
  expect ending(slow, best).contains("could have done it in 4 turns")
  expect ending(smoked, best).contains("could have brought ₦1,500")
  expect ending(smoked, best, dusk: 4) == ending(smoked, best)
  expect ending(smoked, best, dusk: 3).ends_with(
    "favors. That is 1 turn after dusk. The takings have been counted without you. The cat has moved in with Mr. Zosu."
  )
}
