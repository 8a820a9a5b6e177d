import ./helpers { about, hour, journal_of }

test "a difficult question has to fit before the closing minutes, and overtime is too late" {
  war = about("war", :difficult, 8)
  expect tags_allow(war, Journal.new(), hour, 42m)
  expect not tags_allow(war, Journal.new(), hour, each(42m + 1us, 50m, 60m, 100h))
  expect tags_allow(about("work", each(:light, :medium), 8), Journal.new(), hour, 100h)
}

test "a sitting that's all closing has no difficult question" {
  plan = Plan { minutes: 10, closing_minutes: 10 }
  expect not tags_allow(about("war", :difficult, 1), Journal.new(), plan, 0s)
}

test "one declined subject rules out a question" {
  games = Question { ..about("play", :light), people: [Subject("Josef")] }
  log = journal_of([(0s, :declined([Subject("josef")]))])
  expect not tags_allow(games, log, hour, 0s)
  expect tags_allow(about("play"), log, hour, 0s)
}

test "giving a declined question its first topic doesn't bring it back" {
  log = journal_of([(0s, :declined([Subject("Any regrets?")]))])
  expect available([Question { ..about("life"), text: "Any regrets?" }], log, hour, 0s).is_empty()
}
