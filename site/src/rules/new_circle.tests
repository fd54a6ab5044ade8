import ./circle { Circle }
import ./regrouping { expect_same, regroup }
import ./walkthrough { walk_through }

type Few = Int where 1 <= it <= 9

test "the mover at the top is the one that trying them all finds" (
  leaders: Few,
  followers: Few,
  step: Step,
  danced: Few,
  left: Few,
  changes: List<(Role, Few)>,
) {
  rotation = Rotation { circle: Circle { leaders, followers }, step }
  var roster = Roster(rotation.circle)
  for (role, number) in changes {
    if roster.toggled(Dancer { role, index: number - 1 }) is some(next) { roster = next }
  }

  first = new_circle(Lineup(rotation).onward(danced), roster, step, left)
  model = regroup(walk_through(rotation, danced), roster.everyone(), step, left)
  for turns, lineup in first.onward(left) { expect_same(lineup, model[danced + turns]) }
}
