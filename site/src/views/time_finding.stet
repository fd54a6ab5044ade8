// Whether the practice is long enough for the full cycle.
import /site/src/rules/advice { pairs_met, pairs_possible }
import /site/src/rules/cards { wait_range }
import /site/src/rules/cycle { cycle_length, is_complete }
import /site/src/rules/plan { Plan }
import /site/src/rules/timing { Timing, clock }
import ./finding { Finding, Tone }
import ./words { minutes, rounds }

pub view TimeFinding(plan: Plan, on.choose: Timing) {
  (fitted, needed) = (plan.timing.rounds(), cycle_length(plan.rotation))
  is_short = is_complete(plan.rotation) and fitted < needed
  (tone, title) = verdict(plan)

  <Finding id="time-finding" tone={tone} title={title}>
    <Figures plan={plan}/>
    <p>{how_time_divides(plan.timing)}</p>
    if is_short {
      <div class="row">
        if plan.timing.quickened_to_fit(needed) is some(quicker) {
          <button class="small" on.click={on.choose(quicker)}>
            "Change every {clock(quicker.partner_seconds)}"
          </button>
        }
        if plan.timing.lengthened_to_fit(u8(needed)) is some(longer) {
          <button class="small" on.click={on.choose(longer)}>
            "Practice for {minutes(longer.practice_minutes)}"
          </button>
        }
      </div>
    }
  </Finding>
}

fn verdict(plan: Plan) -> (Tone, Text) {
  (fitted, needed) = (plan.timing.rounds(), cycle_length(plan.rotation))
  if not is_complete(plan.rotation) {
    (:caution, "More time won't make everyone meet")
  } else if fitted < needed {
    (:caution, "Practice ends {rounds(needed - fitted)} before everyone has met")
  } else {
    (:good, "There's time for everyone to meet, by round {needed}")
  }
}

fn how_time_divides(timing: Timing) -> Text {
  if timing.rounds() == 1 and timing.spare_seconds() == 0 {
    return "Practice is over before the first change."
  }

  spare = if timing.spare_seconds() > 0 {
    ", with {clock(timing.spare_seconds())} to spare"
  } else {
    ""
  }

  "In {minutes(timing.practice_minutes)} you fit {rounds(timing.rounds())} of"
    + " {clock(timing.round_seconds())}{spare}."
}

view Figures(plan: Plan) {
  (rotation, fitted) = (plan.rotation, plan.timing.rounds())
  (fewest, most) = wait_range(rotation, fitted)

  <dl class="figures">
    <div>
      <dt>
        if fitted == 1 { "round" } else { "rounds" }
      </dt>
      <dd>{fitted}</dd>
    </div>
    <div>
      <dt>"couples meet"</dt>
      <dd>
        "{pairs_met(rotation, fitted)} " <small>"of {pairs_possible(rotation.circle)}"</small>
      </dd>
    </div>
    <div>
      <dt>"waits per {rotation.circle.movers().name}"</dt>
      <dd>
        if fewest == most { "{most}" } else { "{fewest}–{most}" }
      </dd>
    </div>
  </dl>
}
