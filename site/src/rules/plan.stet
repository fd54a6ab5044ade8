import ./circle { Circle }
import ./dancers { Headcount }
import ./rotation { Rotation, Step }
import ./timing { PartnerSeconds, PracticeMinutes, Timing }

// The five numbers that the teacher enters.
pub data Setup {
  leaders: Headcount,
  followers: Headcount,
  minutes: PracticeMinutes,
  seconds: PartnerSeconds,
  step: Step,
}

// A class that can be worked out, since it has at least one dancer.
pub data Plan { rotation: Rotation, timing: Timing }

pub fn Setup.plan(self) -> Plan? {
  claim never panics
  claim (result is none) == (@leaders + @followers == 0)
  claim if result is some(plan) { plan.setup() == self }
  claim if result is some(plan) {
    plan.rotation.circle.leaders == @leaders
      and plan.rotation.circle.followers == @followers
      and plan.rotation.step == @step
      and plan.timing == Timing { practice_minutes: @minutes, partner_seconds: @seconds }
  }

  if @leaders + @followers == 0 { return none }
  Plan {
    rotation: Rotation { circle: Circle { leaders: @leaders, followers: @followers }, step: @step },
    timing: Timing { practice_minutes: @minutes, partner_seconds: @seconds },
  }
}

pub fn Plan.setup(self) -> Setup {
  Setup {
    leaders: @rotation.circle.leaders,
    followers: @rotation.circle.followers,
    minutes: @timing.practice_minutes,
    seconds: @timing.partner_seconds,
    step: @rotation.step,
  }
}
