part of circle

// How many hosts are passed in walking this many places from the top, however many laps that is.
spec fn hosts_passed(circle: Circle, places: Int) -> Int {
  require places >= 0
  claim places * circle.couples()
    <= result * circle.size()
    < places * circle.couples() + circle.size()

  (places * circle.couples() + circle.size() - 1) / circle.size()
}

// Every lap passes the same hosts.
proof fn laps_repeat(circle: Circle, laps: Int, spot: Int) {
  require laps >= 0, 0 <= spot <= circle.size()
  claim hosts_passed(circle, laps * circle.size() + spot)
    == laps * circle.couples() + circle.hosts_before(spot)
}

proof fn each_place_has_a_host_or_waits(circle: Circle, place: Int) {
  require place >= 0
  claim hosts_passed(circle, place + 1) - hosts_passed(circle, place)
    == if is_waiting_place(circle, place) { 0 } else { 1 }

  (laps, spot) = (place / circle.size(), place % circle.size())

  // Both counts come down to those of the first lap, which `host_at` compares.
  laps_repeat(circle, laps, spot)
  laps_repeat(circle, laps, spot + 1)
}

proof fn the_rest_are_waiting_spots(circle: Circle, from: Int, length: Int) {
  require from >= 0, length >= 0
  claim waiting_spots_among(circle, from, length)
    == length - (hosts_passed(circle, from + length) - hosts_passed(circle, from))

  if length == 0 { return }
  the_rest_are_waiting_spots(circle, from, length - 1)
  each_place_has_a_host_or_waits(circle, from + length - 1)
}
