// The circle, seen from above. The hosts stand on the inside, and the movers go round the outside.
import icons { Icon }
import math { pi }
import /site/src/rules/cards { Card, card_of }
import /site/src/rules/circle { Circle, Spot }
import /site/src/rules/cycle { loop_count }
import /site/src/rules/dancers { Dancer }
import /site/src/rules/lineup { Lineup }
import /site/src/rules/rotation { Rotation }
import ./paths { Paths, degrees, loop_hue, route }

// Distances in the drawing, whose center is at 0, 0 and whose edge is 320 away.
data Rings { dancer: F64, movers: F64, hosts: F64, paths: F64 }

// The dancers shrink until the inner ring has room for all of its spots.
fn rings_for(circle: Circle) -> Rings {
  edge = 308.0
  dancer = min(27.0, pi * edge / (1.3 * F64(circle.size()) + 3.1 * pi))
  hosts = edge - 3.1 * dancer
  Rings { dancer, movers: edge - dancer, hosts, paths: hosts - 1.25 * dancer - 6.0 }
}

// A spotlight on one dancer also lights everyone they've danced with so far.
type Light = even | spotlit | met | dimmed

fn light_on(dancer: Dancer, spotlit_card: Card?) -> Light {
  card = spotlit_card else return :even
  if card.dancer == dancer { return :spotlit }
  if card.partners.has(dancer) { :met } else { :dimmed }
}

// A floor that glides swings its movers round to their new spots, in place of jumping there. In a
// class that's being run, the `lineup` says who's in each seat, and how far its circle has turned.
pub view Floor(
  rotation: Rotation,
  round: Size,
  glides: Bool,
  spotlit: Dancer? = none,
  lineup: Lineup? = none,
  on.pick: Dancer,
) {
  live circle = rotation.circle
  live rings = rings_for(@circle)
  live turns = lineup?.turns else round

  live card = spotlit.map(dancer => card_of(rotation, dancer, round + 1))

  fn dancer_in(seat: Dancer) -> Dancer { lineup?.dancer_in(seat) else seat }

  <svg
    class="floor"
    class.glides={glides}
    class.has-spotlight={spotlit is not none}
    viewBox="-320 -320 640 640"
    role="img"
    aria-label="The circle in round {round + 1}"
  >
    <circle class="boards" r={@rings.paths}/>
    <Paths rotation={rotation} radius={@rings.paths}/>
    if spotlit is some(dancer) and dancer.role == @circle.movers() {
      <polyline class="trail" points={route(rotation, dancer.index, round, @rings.paths)}/>
    }
    for spot in 0..@circle.size() {
      <Marking rotation={rotation} spot={spot} rings={@rings}/>
    }
    for host in @circle.dancers(@circle.hosts()) key host {
      <Token
        dancer={dancer_in(host)}
        angle={degrees(rotation.spot_of(host, @turns), @circle.size())}
        distance={@rings.hosts}
        radius={@rings.dancer}
        light={light_on(host, @card)}
        on.click={on.pick(host)}
      />
    }
    // A mover's angle goes on growing from lap to lap, so that a glide is always clockwise.
    for mover in @circle.dancers(@circle.movers()) key mover {
      <Token
        dancer={dancer_in(mover)}
        angle={degrees(rotation.places_round(mover, @turns), @circle.size())}
        distance={@rings.movers}
        radius={@rings.dancer}
        light={light_on(mover, @card)}
        class.waiting={rotation.partner_of(mover, @turns) is none}
        on.click={on.pick(mover)}
      />
    }
  </svg>
}

// The place for a couple, or a chair for someone to wait in.
view Marking(rotation: Rotation, spot: Spot, rings: Rings) {
  angle = degrees(spot, rotation.circle.size())
  reach = 1.2 * rings.dancer
  is_waiting = rotation.circle.host_at(spot) is none

  <g
    class="spot"
    class.waiting={is_waiting}
    transform="rotate({angle})"
    style.--hue={loop_hue(spot % loop_count(rotation))}
  >
    <rect
      x={-reach}
      y={-rings.movers - reach}
      width={2.0 * reach}
      height={rings.movers - rings.hosts + 2.0 * reach}
      rx={0.7 * reach}
    />
    <circle cy={-rings.paths} r={2.0 + rings.dancer / 8.0}/>
    if is_waiting {
      <g transform="translate(0 {-rings.hosts}) rotate({-angle}) scale({rings.dancer / 20.0})">
        <Icon name={icons.armchair} x="-12" y="-12" width="24" height="24"/>
      </g>
    }
  </g>
}

// Leaders are square and followers are round, so that color isn't all that tells them apart.
view Token(dancer: Dancer, angle: F64, distance: F64, radius: F64, light: Light, ...g) {
  <g
    class="token {dancer.role.name} {light.name}"
    role="presentation"
    data-dancer={dancer.tag()}
    style.transform="rotate({angle}deg) translateY({-distance}px) scale({radius / 20.0})"
    ...
  >
    if dancer.role == :leader {
      <rect x="-17" y="-17" width="34" height="34" rx="9"/>
    } else {
      <circle r="19"/>
    }
    <text style.transform="rotate({-angle}deg)">{dancer.tag()}</text>
  </g>
}
