// Following one dancer through the rounds.
import /site/src/rules/cards { card_of }
import /site/src/rules/circle { Circle }
import /site/src/rules/dancers { Dancer, Role }
import /site/src/rules/rotation { Rotation }
import ./words { people, times }

pub fn story_so_far(rotation: Rotation, dancer: Dancer, round: Size) -> Text {
  card = card_of(rotation, dancer, round + 1)
  now = if card.partners[round] is some(partner) {
    "dances with {partner.tag()}"
  } else {
    "sits out"
  }

  others = people(rotation.circle.headcount(dancer.role.other()), dancer.role.other())
  rest = if card.waits() == 0 { "hasn't waited" } else { "has waited {times(card.waits())}" }
  "{dancer.tag()} {now}, has met {card.met().size} of {others}, and {rest}."
}

// This does for the keyboard what a click on the floor does for the pointer.
pub view SpotlightChooser(circle: Circle, spotlit: Dancer?, on.spotlight: Dancer?) {
  live everyone = Role.all.flat_map(role => circle.dancers(role))

  <select
    aria-label="Spotlight"
    value={spotlit.map(dancer => dancer.tag()) else ""}
    on.change={on.spotlight(@everyone.first_where(dancer => dancer.tag() == value))}
  >
    <option value="">
      if spotlit is none { "Spotlight…" } else { "Nobody" }
    </option>
    for dancer in @everyone key dancer {
      <option value={dancer.tag()}>{dancer.tag()}</option>
    }
  </select>
}
