// The circle, seen from above. The hosts stand on the inside, and the movers go round the outside.
import icons { Icon }
import math { pi }
import /site/src/rules/cards { Card, card_of }
import /site/src/rules/circle { Circle, Spot }
import /site/src/rules/cycle { loop_count }
import /site/src/rules/dancers { Dancer }
import /site/src/rules/lineup { Lineup }
import /site/src/rules/rotation { Rotation }
import ./paths { Paths, degrees, loop_hue, route }

// Distances in the drawing, whose center is at 0, 0 and whose edge is 320 away.
data Rings { dancer: F64, movers: F64, hosts: F64, paths: F64 }

// The dancers shrink until the inner ring has room for all of its spots.
fn rings_for(circle: Circle) -> Rings {
  edge = 308.0
  dancer = min(27.0, pi * edge / (1.3 * F64(circle.size()) + 3.1 * pi))
  hosts = edge - 3.1 * dancer
  Rings { dancer, movers: edge - dancer, hosts, paths: hosts - 1.25 * dancer - 6.0 }
}

// A spotlight on one dancer also lights everyone they've danced with so far.
type Light = even | spotlit | met | dimmed

fn light_on(seat: Dancer, spotlit_card: Card?) -> Light {
  card = spotlit_card else return :even
  if card.dancer == seat { return :spotlit }
  if card.partners.has(seat) { :met } else { :dimmed }
}

// A round of the class as it's planned, in which everyone is their own seat. It can't be a Lineup,
// since a plan may lack a role.
pub view PlannedFloor(
  rotation: Rotation,
  round: Size,
  glides: Bool,
  spotlit: Dancer?,
  on.spotlight: Dancer,
) {
  <Floor
    label={label_for(round)}
    rotation={rotation}
    turns={round}
    dancer_in={seat => seat}
    glides={glides}
    spotlit_seat={spotlit}
    on.click_seat={on.spotlight(value)}
  />
}

// A round of a class that's being run. It has no spotlight, which would know only of this circle,
// and not whom a dancer met in earlier ones.
pub view LineupFloor(lineup: Lineup, round: Size) {
  // Each circle has a floor of its own, since nobody glides from one to another.
  <Floor
    key={round - lineup.turns}
    label={label_for(round)}
    rotation={lineup.rotation()}
    turns={lineup.turns}
    dancer_in={seat => lineup.dancer_in(seat)}
    glides={round > 0}
  />
}

fn label_for(round: Size) -> Text { "The circle in round {round + 1}" }

// One circle, after so many `turns`. All of it goes by seats, and `dancer_in` only gives their
// tags. A floor that glides swings its movers round to their new spots, in place of jumping there.
view Floor(
  label: Str,
  rotation: Rotation,
  turns: Size,
  dancer_in: fn(Dancer) -> Dancer,
  glides: Bool,
  spotlit_seat: Dancer? = none,
  on.click_seat: Dancer,
) {
  live circle = rotation.circle
  live rings = rings_for(@circle)
  live card = spotlit_seat.map(seat => card_of(rotation, seat, turns + 1))

  <svg
    class="floor"
    class.glides={glides}
    class.has-spotlight={spotlit_seat is not none}
    viewBox="-320 -320 640 640"
    role="img"
    aria-label={label}
  >
    <circle class="boards" r={@rings.paths}/>
    <Paths rotation={rotation} radius={@rings.paths}/>
    if spotlit_seat is some(seat) and seat.role == @circle.movers() {
      <polyline class="trail" points={route(rotation, seat.index, turns, @rings.paths)}/>
    }
    for spot in 0..@circle.size() {
      <Marking rotation={rotation} spot={spot} rings={@rings}/>
    }
    for host in @circle.dancers(@circle.hosts()) key host {
      <Token
        dancer={dancer_in(host)}
        angle={degrees(rotation.spot_of(host, turns), @circle.size())}
        distance={@rings.hosts}
        radius={@rings.dancer}
        light={light_on(host, @card)}
        on.click={on.click_seat(host)}
      />
    }
    // A mover's angle goes on growing from lap to lap, so that a glide is always clockwise.
    for mover in @circle.dancers(@circle.movers()) key mover {
      <Token
        dancer={dancer_in(mover)}
        angle={degrees(rotation.places_round(mover, turns), @circle.size())}
        distance={@rings.movers}
        radius={@rings.dancer}
        light={light_on(mover, @card)}
        class.waiting={rotation.partner_of(mover, turns) is none}
        on.click={on.click_seat(mover)}
      />
    }
  </svg>
}

// The place for a couple, or a chair for someone to wait in.
view Marking(rotation: Rotation, spot: Spot, rings: Rings) {
  angle = degrees(spot, rotation.circle.size())
  reach = 1.2 * rings.dancer
  is_waiting = rotation.circle.host_at(spot) is none

  <g
    class="spot"
    class.waiting={is_waiting}
    transform="rotate({angle})"
    style.--hue={loop_hue(spot % loop_count(rotation))}
  >
    <rect
      x={-reach}
      y={-rings.movers - reach}
      width={2.0 * reach}
      height={rings.movers - rings.hosts + 2.0 * reach}
      rx={0.7 * reach}
    />
    <circle cy={-rings.paths} r={2.0 + rings.dancer / 8.0}/>
    if is_waiting {
      <g transform="translate(0 {-rings.hosts}) rotate({-angle}) scale({rings.dancer / 20.0})">
        <Icon name={icons.armchair} x="-12" y="-12" width="24" height="24"/>
      </g>
    }
  </g>
}

// Leaders are square and followers are round, so that color isn't all that tells them apart.
view Token(dancer: Dancer, angle: F64, distance: F64, radius: F64, light: Light, ...g) {
  <g
    class="token {dancer.role.name} {light.name}"
    role="presentation"
    data-dancer={dancer.tag()}
    style.transform="rotate({angle}deg) translateY({-distance}px) scale({radius / 20.0})"
    ...
  >
    if dancer.role == :leader {
      <rect x="-17" y="-17" width="34" height="34" rx="9"/>
    } else {
      <circle r="19"/>
    }
    <text style.transform="rotate({-angle}deg)">{dancer.tag()}</text>
  </g>
}
