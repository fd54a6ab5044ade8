const salsa = Setup { leaders: 8, followers: 11, minutes: 30, seconds: 180, step: 2 }

test "a link brings back the class that it was made from, in any folder" (setup: Setup) {
  for folder in ["/", "/dance/", "/dance/index.html"] {
    expect setup_at("{folder}{link_to(setup)}") == setup
  }
}

expect setup_at("/") == salsa
expect setup_at("/?from=newsletter&step=3#cards") == Setup { ..salsa, step: 3 }

test "each entry is read up to its limits, and has its default just past them" {
  expect setup_at("/?leaders=0&followers=0&minutes=1&seconds=10&step=1")
    == Setup { leaders: 0, followers: 0, minutes: 1, seconds: 10, step: 1 }
  expect setup_at("/?leaders=60&followers=60&minutes=180&seconds=1800&step=60")
    == Setup { leaders: 60, followers: 60, minutes: 180, seconds: 1800, step: 60 }
  expect setup_at("/?leaders=-1&followers=-1&minutes=0&seconds=9&step=0") == salsa
  expect setup_at("/?leaders=61&followers=61&minutes=181&seconds=1801&step=61") == salsa
}

test "entries that can't be read don't spoil one that can" {
  expect setup_at("/?leaders=&followers=many&minutes=2.5&seconds=99999999999999999999&step=5")
    == Setup { ..salsa, step: 5 }
}

test "no address makes the reader panic" (query: Text) { _ = setup_at("/?{query}") }
