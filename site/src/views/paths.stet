// The lines that the movers follow from spot to spot, with a color for each loop.
import math { tau }
import /site/src/rules/cycle { cycle_length, loop_count }
import /site/src/rules/rotation { Rotation }

// Degrees clockwise from the top. More places than the circle has give more than a full turn.
pub fn degrees(places: Int, size: Int) -> F64 { 360.0 * F64(places) / F64(size) }

// Neighboring loops get hues that are far apart, however many there are.
pub fn loop_hue(index: Int) -> Int { (350 + index * 137) % 360 }

fn point(places: Int, size: Int, radius: F64) -> Text {
  angle = tau * F64(places) / F64(size)
  "{(radius * angle.sin()).to_fixed(1)},{(-radius * angle.cos()).to_fixed(1)}"
}

// The spots that a mover lands on in their first rounds, as the points of an SVG polyline.
pub fn route(rotation: Rotation, start: Int, changes: Size, radius: F64) -> Text {
  size = rotation.circle.size()
  List.filled_by(changes + 1, round => point(start + round * rotation.step, size, radius)).join(" ")
}

pub view Paths(rotation: Rotation, radius: F64) {
  <g class="paths">
    for index in 0..loop_count(rotation) {
      <polyline
        points={route(rotation, index, cycle_length(rotation), radius)}
        style.--hue={loop_hue(index)}
      />
    }
  </g>
}
