import router
import site
import widgets/dialog
import ./rules/link { link_to, setup_at }
import ./rules/plan { Setup }
import ./views/class_state { running_class }
import ./views/device { BrowserDevice, Device }
import ./views/results { Results }
import ./views/setup_form { SetupForm }

// The site works from any folder, but only while no view has an address of its own (an `at`).
const config = site.Config { base: "./" }

with Device = BrowserDevice {}

// Whatever is pressed, a class isn't started over until the teacher has said yes. The claim is here
// because only one in the main file covers the whole page, with any control that's added later.
claim before running_class.start_over() { dialog.confirm returned true }

view Page() {
  live setup = setup_at(router.url)

  fn set_up(next: Setup) { router.replace(router.with_current_query(link_to(next))) }

  <main class="page">
    <header class="masthead">
      <h1>"Everyone gets " <em>"a dance"</em></h1>
      <p>"Count the room, and see who meets whom and who sits out."</p>
    </header>
    <SetupForm setup={@setup} on.set={set_up(value)}/>
    if @setup.plan() is some(plan) {
      <Results plan={plan} on.adopt={set_up(value.setup())}/>
    } else {
      <p class="empty">"The floor is empty. Add some leaders and followers to begin."</p>
    }
  </main>
}
