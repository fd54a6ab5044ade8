// The floor, with the controls for stepping through the rounds.
import icons { Icon }
import /site/src/rules/cycle { cycle_length }
import /site/src/rules/dancers { Dancer }
import /site/src/rules/plan { Plan }
import /site/src/rules/timing { clock }
import ./floor { PlannedFloor }
import ./spotlight { SpotlightChooser, story_so_far }
import ./words { instruction, who_sits_out }

const preview_pace = 1800ms

fn when(plan: Plan, round: Size) -> Text {
  if round >= plan.timing.rounds() { return "after practice ends" }
  length = plan.timing.round_seconds()
  "{clock(round * length)} to {clock((round + 1) * length)}"
}

pub view Stage(plan: Plan) {
  var chosen_round: Size = 0
  var is_playing = false
  var glides = false
  var chosen_dancer: Dancer? = none

  // A cycle that outlasts the practice can still be watched to its end.
  live last_round: Size = max(plan.timing.rounds(), cycle_length(plan.rotation)) - 1
  live round = min(@chosen_round, @last_round)

  // Whoever was chosen may have left the class since.
  live spotlit: Dancer? = if @chosen_dancer is some(dancer) and plan.rotation.circle.has(dancer) {
    dancer
  } else {
    none
  }

  fn show(next: Size) {
    @glides = (next - @round).abs() == 1
    @chosen_round = next
  }

  fn pause_at(next: Size) {
    @is_playing = false
    show(next)
  }

  task start_over {
    restart on plan.rotation

    @glides = false
    @chosen_round = 0
  }

  task play {
    run while @is_playing

    if @round == @last_round {
      show(0)
      await sleep(preview_pace)
    }

    while @round < @last_round {
      show(@round + 1)
      await sleep(preview_pace)
    }

    @is_playing = false
  }

  <section class="stage dark" aria-label="The floor">
    <header>
      <hgroup>
        <h2>"Round {@round + 1}"</h2>
        <p class="when">{when(plan, @round)}</p>
      </hgroup>
      <p class="instruction"><Icon name={icons.rotate_cw}/>{instruction(plan.rotation)}</p>
    </header>
    <PlannedFloor
      rotation={plan.rotation}
      round={@round}
      glides={@glides}
      spotlit={@spotlit}
      on.spotlight={@chosen_dancer = if @spotlit == value { none } else { value }}
    />
    <div class="commentary">
      <p class="caption" role="status">
        if @spotlit is some(dancer) {
          {story_so_far(plan.rotation, dancer, @round)}
        } else {
          {who_sits_out(plan.rotation.waiting_in(@round))}
        }
      </p>
      <SpotlightChooser
        circle={plan.rotation.circle}
        spotlit={@spotlit}
        on.spotlight={@chosen_dancer = value}
      />
    </div>
    <div class="transport">
      <button class="primary" disabled={@last_round == 0} on.click={@is_playing = not @is_playing}>
        if @is_playing {
          <Icon name={icons.pause}/>"Pause"
        } else {
          <Icon name={icons.play}/>"Play"
        }
      </button>
      <button
        class="ghost icon"
        aria-label="Previous round"
        disabled={@round == 0}
        on.click={pause_at(@round - 1)}
      >
        <Icon name={icons.chevron_left}/>
      </button>
      <input
        type="range"
        aria-label="Round"
        min="1"
        max={@last_round + 1}
        value={@round + 1}
        on.input={pause_at(value - 1)}
      />
      <button
        class="ghost icon"
        aria-label="Next round"
        disabled={@round == @last_round}
        on.click={pause_at(@round + 1)}
      >
        <Icon name={icons.chevron_right}/>
      </button>
    </div>
  </section>
}
