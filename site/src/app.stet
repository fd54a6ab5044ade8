import calls { CallError }
import site
import ./rules/dancers { Headcount }
import ./rules/plan { Setup }
import ./rules/rotation { Step }
import ./rules/timing { PartnerSeconds, PracticeMinutes }
import ./views/device { BrowserDevice, Device }
import ./views/results { Results }
import ./views/setup_form { SetupForm }

const config = site.Config { base: "./" }

with Device = BrowserDevice {}

view Layout(children: view()) {
  <main class="page">
    <header class="masthead">
      <h1>"Everyone gets " <em>"a dance"</em></h1>
      <p>"Count the room, and see who meets whom and who sits out."</p>
    </header>
    children()
  </main>
}

// The class is kept in the address, so that it survives a reload and can be sent to someone.
view Planner(
  edit leaders: Headcount = 8,
  edit followers: Headcount = 11,
  edit minutes: PracticeMinutes = 30,
  edit seconds: PartnerSeconds = 180,
  edit step: Step = 2,
) at "/" in Layout {
  live setup = Setup {
    leaders: @leaders,
    followers: @followers,
    minutes: @minutes,
    seconds: @seconds,
    step: @step,
  }

  fn set_up(next: Setup) {
    (@leaders, @followers, @step) = (next.leaders, next.followers, next.step)
    (@minutes, @seconds) = (next.minutes, next.seconds)
  }

  <SetupForm setup={@setup} on.set={set_up(value)}/>
  if @setup.plan() is some(plan) {
    <Results plan={plan} on.adopt={set_up(value.setup())}/>
  } else {
    <p class="empty">"The floor is empty. Add some leaders and followers to begin."</p>
  }
}

view Lost(_: CallError) at else in Layout {
  <p class="empty">"This link doesn't describe a class. " <a href="/">"Start afresh"</a></p>
}
