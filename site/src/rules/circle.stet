// The circle has a spot for each dancer of the larger role, who are its movers. The smaller role
// are its hosts, who keep their spots. A spot without a host is a waiting spot.
import ./dancers { Dancer, Headcount, Role, max_headcount }

part proofs/circle

// Spots are counted from zero, clockwise from the top.
pub type Spot = Int where 0 <= it < max_headcount

pub data Circle { leaders: Headcount, followers: Headcount } where leaders + followers > 0

pub fn Circle.headcount(self, role: Role) -> Headcount {
  if role == :leader { @leaders } else { @followers }
}

pub fn Circle.has(self, dancer: Dancer) -> Bool { 0 <= dancer.index < @headcount(dancer.role) }

pub fn Circle.dancers(self, role: Role) -> List<Dancer> {
  claim result.size == @headcount(role)
  claim every index, dancer in result { dancer == Dancer { role, index } }

  List.filled_by(@headcount(role), index => Dancer { role, index })
}

// When the numbers are even either role could move, and by custom it's the followers.
pub fn Circle.movers(self) -> Role {
  claim @headcount(result) >= @headcount(result.other())
  claim if @leaders == @followers { result == :follower }

  if @leaders > @followers { :leader } else { :follower }
}

pub fn Circle.hosts(self) -> Role { @movers().other() }

pub fn Circle.size(self) -> Headcount { max(@leaders, @followers) }

pub fn Circle.couples(self) -> Headcount { min(@leaders, @followers) }

pub fn Circle.waiting_count(self) -> Headcount { @size() - @couples() }

// The other claims are written with these helpers, so this ties them to the two numbers entered.
pub proof fn everyone_is_counted(circle: Circle, index: Int) {
  claim circle.has(Dancer { role: :leader, index }) == (0 <= index < circle.leaders)
  claim circle.has(Dancer { role: :follower, index }) == (0 <= index < circle.followers)
  claim circle.size() == circle.headcount(circle.movers())
  claim circle.couples() == circle.headcount(circle.hosts())
  claim circle.waiting_count() == (circle.leaders - circle.followers).abs()
  claim 2 * circle.couples() + circle.waiting_count() == circle.leaders + circle.followers
}

// The hosts are spaced as evenly as whole spots allow, which spreads the waiting spots too.
pub fn Circle.home_of(self, host: Int) -> Spot {
  require 0 <= host < @couples()
  claim result < @size()

  host * @size() / @couples()
}

// How many hosts stand at the spots below this one.
pub fn Circle.hosts_before(self, spot: Headcount) -> Int {
  (spot * @couples() + @size() - 1) / @size()
}

// The index of the host who stands at a spot, or none for a waiting spot.
pub fn Circle.host_at(self, spot: Spot) -> Int? {
  require spot < @size()
  claim if result is some(host) { 0 <= host < @couples() and @home_of(host) == spot }
  claim every host in 0..@couples() {
    if @home_of(host) == spot { result == host }
  }

  host = @hosts_before(spot)
  if @hosts_before(spot + 1) > host { host } else { none }
}

pub fn Circle.waiting_spots(self) -> List<Int> {
  claim result == range_list(0, @size()).filter(spot => is_waiting_place(self, spot))

  var spots = List<Int>()
  for spot in 0..@size() {
    if @host_at(spot) is none { spots.push(spot) }
  }

  spots
}

// Whether walking this many places from the top, and on past it if need be, ends at a waiting spot.
spec fn is_waiting_place(circle: Circle, place: Int) -> Bool {
  circle.host_at(place.floor_mod(circle.size())) is none
}

// How many waiting spots there are in a stretch of the circle.
spec fn waiting_spots_among(circle: Circle, from: Int, length: Int) -> Int {
  range_list(from, from + length).count(place => is_waiting_place(circle, place))
}

// The waiting spots are spread around the circle: any two stretches of the same length have the
// same number of them, give or take one. A whole lap has one for each dancer who's spare.
pub proof fn waiting_spots_are_spread(circle: Circle, a: Spot, b: Spot, length: Headcount) {
  claim waiting_spots_among(circle, a, length) - waiting_spots_among(circle, b, length) <= 1
  claim waiting_spots_among(circle, a, circle.size()) == (circle.leaders - circle.followers).abs()

  // Each stretch has its share of the hosts, rounded up or down, and the rest are waiting spots.
  the_rest_are_waiting_spots(circle, a, length)
  the_rest_are_waiting_spots(circle, b, length)
}

// Two waiting spots are never side by side, unless there are too few couples to keep them apart.
pub proof fn waiting_spots_are_kept_apart(circle: Circle, spot: Spot) {
  require circle.waiting_count() <= circle.couples()
  claim not (is_waiting_place(circle, spot) and is_waiting_place(circle, spot + 1))
}
