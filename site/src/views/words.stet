// Phrases that several parts of the page share.
import /site/src/rules/dancers { Dancer, Role }
import /site/src/rules/rotation { Rotation }

pub fn people(count: Int, role: Role) -> Text { count.with_noun(role.name, role.plural) }

pub fn minutes(count: Int) -> Text { count.with_noun("minute", "minutes") }

pub fn places(count: Int) -> Text { count.with_noun("place", "places") }

pub fn rounds(count: Int) -> Text { count.with_noun("round", "rounds") }

pub fn times(count: Int) -> Text {
  match count {
    1 => "once"
    2 => "twice"
    else => "{count} times"
  }
}

// Such as "F1, F4 and F9". A long list is cut short, and says how many it left out.
pub fn roll_call(dancers: [Dancer], at_most: Size = 8) -> Text {
  var names = dancers.map(dancer => dancer.tag())
  if names.size > at_most + 1 {
    names.truncate(at_most)
    names.push("{dancers.size - at_most} others")
  }

  last = names.pop() else return "nobody"
  if names.is_empty() { last } else { "{names.join(", ")} and {last}" }
}

pub fn who_sits_out(waiting: [Dancer]) -> Text {
  match waiting {
    [] => "Everyone dances."
    [dancer] => "{dancer.tag()} sits out."
    dancers => "{roll_call(dancers)} sit out."
  }
}

pub fn instruction(rotation: Rotation) -> Text {
  "{rotation.circle.movers().title} move {places(rotation.step)} clockwise"
}
