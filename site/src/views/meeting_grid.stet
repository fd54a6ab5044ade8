// Who meets whom: a row for each leader, and a column for each follower.
import /site/src/rules/cards { Meeting, meetings_of }
import /site/src/rules/dancers { Dancer }
import /site/src/rules/plan { Plan }
import ./badge { Badge }

pub view MeetingGrid(plan: Plan) {
  circle = plan.rotation.circle

  <section class="chapter" id="meetings">
    <hgroup>
      <h2>"Who meets whom"</h2>
      <p>
        "Each number is the round in which that couple first dance."
        if circle.followers > 7 {
          <span class="narrow-only">" Swipe sideways for the rest."</span>
        }
      </p>
    </hgroup>
    <div class="sheet" tabindex="0" role="region" aria-label="Meetings">
      <table>
        <thead>
          <tr>
            <td></td>
            for follower in circle.dancers(:follower) key follower {
              <th scope="col"><Badge dancer={follower}/></th>
            }
          </tr>
        </thead>
        <tbody>
          for leader in circle.dancers(:leader) key leader {
            <tr>
              <th scope="row"><Badge dancer={leader}/></th>
              for at, meeting in meetings_of(plan.rotation, leader, plan.timing.rounds()) key at {
                <Cell
                  meeting={meeting}
                  follower={Dancer { role: :follower, index: at }}
                  size={circle.size()}
                />
              }
            </tr>
          }
        </tbody>
      </table>
    </div>
    <ul class="key">
      <li><span class="met">"3"</span>"during practice"</li>
      <li><span class="met">"3" <sup>"×2"</sup></span>"more than once"</li>
      <li><span class="late">"(3)"</span>"only if practice ran longer"</li>
      <li><span class="never">"–"</span>"never, with this step"</li>
    </ul>
  </section>
}

// Later meetings are paler, so that the rotation shows as a wave across the grid.
view Cell(meeting: Meeting, follower: Dancer, size: Int) {
  // On paper this takes the place of the column's heading.
  label = follower.tag()

  match meeting.first_round {
    none => <td class="never" aria-label="never" data-label={label}>"–"</td>
    some(round) if meeting.times == 0 => <td class="late" data-label={label}>"({round + 1})"</td>
    some(round) => <td class="met" data-label={label} style.--strength="{45 - 35 * round / size}%">
      "{round + 1}"
      if meeting.times > 1 { <sup>"×{meeting.times}"</sup> }
    </td>
  }
}
