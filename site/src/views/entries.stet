// Where the teacher enters who arrives, leaves or comes back, and picks the new circle's step.
import /site/src/rules/attendance { Attendance, Entry, Movement, Refusal, Request }
import /site/src/rules/dancers { Dancer, Role, max_headcount }
import /site/src/rules/rotation { Step }
import /site/src/rules/stopwatch { Phase }
import ./step_picker { StepPicker }
import ./words { places }

table verb(movement: Movement) -> Str {
  :arrives    => "arrives"
  :leaves     => "leaves"
  :comes_back => "comes back"
}

fn reason(refusal: Refusal) -> Text {
  match refusal {
    :last_round => "This is the last round, so nothing more can be entered."
    :due_later(round) => "Nothing can be entered or taken back until round {round}, since an entry is due in round {round + 1}."
    :no_number(role) =>
      "There's no number left for a new {role.name}. They stop at {role.initial}{max_headcount}."
    :role_empty(role) => "That would leave no {role.plural}."
    :out_of_date => "The round has changed, and that entry has already taken effect."
    :no_new_circle => "The round has changed, so it's too late to pick that circle's step."
    :trap(step) => "Moving {places(step)} would trap people in small loops."
  }
}

// Why nothing at all can be entered, if that's so.
fn why_closed(attendance: Attendance, round: Size, phase: Phase) -> Text? {
  match phase {
    :ready => "Nothing can be entered until the class has started."
    :finished => "The class is over, so nothing more can be entered."
    :running | :paused => reason(try attendance.obstacle(round))
  }
}

pub view Entries(
  attendance: Attendance,
  round: Size,
  phase: Phase,
  refusal: Refusal?,
  on.enter: Request,
  on.pick: Step,
) {
  live closed = why_closed(attendance, round, phase)
  live due = attendance.entries_after(round)

  // A dancer has one entry at a time.
  live free = attendance.everyone_by(round).filter(dancer => @due.all(it => it.dancer != dancer))
  live present = @free.filter(dancer => attendance.lineups[round].roster.has(dancer))
  live away = @free.filter(dancer => not @present.has(dancer))

  <section class="entries" tabindex="-1">
    <h3>"At the next change"</h3>
    <div class="body">
      if @closed is some(why) { <p class="alert" role="status">{why}</p> }
      <div class="scroller">
        <fieldset disabled={@closed is not none}>
          <div class="pair">
            for role in Role.all {
              <button on.click={on.enter(:arrive(role))}>"A {role.name} arrives"</button>
            }
          </div>
          <Chooser dancers={@present} movement={:leaves} on.choose={on.enter(:leave(value))}/>
          if not @away.is_empty() {
            <Chooser
              dancers={@away}
              movement={:comes_back}
              on.choose={on.enter(:come_back(value))}
            />
          }
          if attendance.is_new_circle(round + 1) {
            <StepPicker
              rotation={attendance.lineups[round + 1].rotation()}
              picked={attendance.picks.get(round + 1)}
              on.pick={on.pick(value)}
            />
          }
          if @due.is_empty() { <p class="muted">"Nobody is due to arrive or leave."</p> }
          <ul aria-label="Entries">
            for entry in @due key entry {
              <Listed entry={entry} on.take_back={on.enter(:take_back(entry.dancer))}/>
            }
          </ul>
        </fieldset>
      </div>
      if @closed is none and refusal is some(why) {
        <p class="alert danger" role="alert">{reason(why)}</p>
      }
    </div>
  </section>
}

view Chooser(dancers: List<Dancer>, movement: Movement, on.choose: Dancer) {
  var tag = ""
  live chosen = dancers.first_where(dancer => dancer.tag() == @tag)

  fn choose() {
    dancer = @chosen else return
    @tag = ""
    on.choose(dancer)
  }

  <div class="pair chooser">
    <select
      aria-label="Who {verb(movement)}?"
      value={@chosen?.tag() else ""}
      on.change={@tag = value}
    >
      <option value="">"Who {verb(movement)}?"</option>
      for dancer in dancers key dancer {
        <option value={dancer.tag()}>{dancer.tag()}</option>
      }
    </select>
    <button disabled={@chosen is none} on.click={choose()}>
      "{@chosen?.tag() else "…"} {verb(movement)}"
    </button>
  </div>
}

view Listed(entry: Entry, on.take_back) {
  what = "{entry.dancer.tag()} {verb(entry.movement)}"

  <li>
    <span><strong>{what}</strong>" in round {entry.round + 1}"</span>
    <button aria-label="Take back: {what}" on.click={on.take_back()}>"Take back"</button>
  </li>
}
