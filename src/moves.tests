fn moved(from: Str, to: Text?) -> Move { Move { from, to } }

test "a file is followed through several names" {
  outcome = outcome_of([moved("/a", "/b"), moved("/b", "/c"), moved("/a", "/d")])
  expect outcome == Outcome { first_names: Map.of_pairs([("/c", "/a"), ("/d", "/a")]) }
}

test "a file that leaves sight is known by the name that it began with" {
  expect outcome_of([moved("/a", "/b"), moved("/b", none)])
    == Outcome { departures: [moved("/a", none)] }
}

test "a folder takes with it what was moved into it" {
  folder = Move { from: "/d", to: "/e", is_folder: true }
  expect outcome_of([moved("/a", "/d/a"), moved("/b", "/dd"), folder]) == Outcome {
    first_names: Map.of_pairs([("/dd", "/b")]),
    departures: [folder, moved("/a", none)],
  }
}
