import ./circle { Circle }
import ./dancers { Role, follower, leader }
import ./walkthrough { partners_by_round, walk_through }

const salsa = Circle { leaders: 8, followers: 11 }

test "over the salsa class's cycle, a follower meets eight leaders and waits three times" {
  card = card_of(Rotation { circle: salsa, step: 1 }, follower(each(0..11)), 11)
  expect (card.met().size, card.dances(), card.waits(), card.longest_wait()) == (8, 8, 3, 1)
}

test "a leader who meets someone twice has met them once" {
  card = card_of(Rotation { circle: salsa, step: 1 }, leader(0), 14)
  expect (card.met().size, card.dances(), card.waits()) == (11, 14, 0)
}

test "a step of four carries a follower from one waiting spot straight to the next" {
  card = card_of(Rotation { circle: salsa, step: 4 }, follower(3), 3)
  expect card.partners == [none, none, leader(0)] and card.longest_wait() == 2
}

test "a step that makes loops can leave a dancer waiting all evening" {
  rotation = Rotation { circle: Circle { leaders: 8, followers: 12 }, step: 3 }
  expect card_of(rotation, follower(2), 20).dances() == 0
  expect card_of(rotation, follower(1), 20).waits() == 0
}

test "a card matches the walk round the circle" (rotation: Rotation, rounds: u8) {
  history = walk_through(rotation, rounds % 70)
  for dancer in Role.all.flat_map(role => rotation.circle.dancers(role)) {
    expect card_of(rotation, dancer, rounds % 70).partners == partners_by_round(history, dancer)
  }
}

expect wait_range(Rotation { circle: salsa, step: 2 }, 10) == (2, 3)
expect wait_range(Rotation { circle: salsa, step: 2 }, 22) == (6, 6)
expect wait_range(Rotation { circle: salsa, step: 11 }, 10) == (0, 10)
expect wait_range(Rotation { circle: Circle { leaders: 11, followers: 8 }, step: 2 }, 10) == (2, 3)
expect wait_range(Rotation { circle: Circle { leaders: 3, followers: 0 }, step: 1 }, 10) == (10, 10)

test "meetings match the walk round the circle" (rotation: Rotation, rounds: u8) {
  history = walk_through(rotation, max(rounds, rotation.circle.size()))
  for dancer in rotation.circle.dancers(:leader) {
    partners = partners_by_round(history, dancer)
    expect meetings_of(rotation, dancer, rounds)
      == rotation.circle.dancers(:follower).map(other => Meeting {
        first_round: partners.find(other),
        times: partners[..rounds].count(partner => partner == other),
      })
  }
}
