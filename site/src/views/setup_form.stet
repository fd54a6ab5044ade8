import /site/src/rules/dancers { Role, max_headcount }
import /site/src/rules/plan { Setup }
import /site/src/rules/timing { max_partner_seconds, max_practice_minutes, min_partner_seconds }
import ./stepper { Scale, Stepper }

const headcounts = Scale { low: 0, high: max_headcount }

// What a role does at each change.
fn duty(setup: Setup, role: Role) -> Text {
  plan = setup.plan() else return "none yet"
  if plan.rotation.circle.movers() == role {
    "move round the circle"
  } else {
    "stay where they are"
  }
}

pub view SetupForm(setup: Setup, on.set: Setup) {
  <section class="setup" aria-label="Your class">
    <Stepper
      id="leaders"
      label="Leaders"
      unit={duty(setup, :leader)}
      number={setup.leaders}
      scale={headcounts}
      on.set={on.set(Setup { ..setup, leaders: value })}
    />
    <Stepper
      id="followers"
      label="Followers"
      unit={duty(setup, :follower)}
      number={setup.followers}
      scale={headcounts}
      on.set={on.set(Setup { ..setup, followers: value })}
    />
    <Stepper
      id="minutes"
      label="Practice time"
      unit="minutes"
      number={setup.minutes}
      scale={Scale { low: 1, high: max_practice_minutes }}
      on.set={on.set(Setup { ..setup, minutes: value })}
    />
    <Stepper
      id="seconds"
      label="Time per partner"
      unit="minutes and seconds"
      number={setup.seconds}
      scale={Scale { low: min_partner_seconds, high: max_partner_seconds, is_clock: true }}
      on.set={on.set(Setup { ..setup, seconds: value })}
    />
    <Stepper
      id="step"
      label="Places to move"
      unit="clockwise, at each change"
      number={setup.step}
      scale={Scale { low: 1, high: max_headcount }}
      on.set={on.set(Setup { ..setup, step: value })}
    />
  </section>
}
