// A number to type, or to nudge with two buttons or the arrow keys.
import icons { Icon }
import /site/src/rules/timing { clock, is_ambiguous_time, parse_clock }

pub data Scale { low: Int, high: Int, is_clock: Bool = false }

fn Scale.write(self, number: Int) -> Text {
  if @is_clock { clock(number) } else { "{number}" }
}

fn Scale.read(self, text: Str) -> Int? {
  number = try if @is_clock { parse_clock(text) } else { text.trim().to_int() }
  if @low <= number <= @high { number } else { none }
}

// A time moves to the next quarter of a minute.
fn Scale.nudge(self, number: Int, is_up: Bool) -> Int {
  notch = if @is_clock { 15 } else { 1 }
  notches = if is_up { number / notch + 1 } else { number.ceil_div(notch) - 1 }
  (notches * notch).clamp(@low, @high)
}

fn Scale.advice(self, text: Str) -> Text {
  if @is_clock and is_ambiguous_time(text) {
    return "Write minutes and seconds with a colon, as in 2:30."
  }

  kind = if @is_clock { "a time" } else { "a whole number" }
  "Enter {kind} from {@write(@low)} to {@write(@high)}."
}

// The page follows each key. Text that can't be used stands for the number from before the typing
// began, so that a mistyped 100 doesn't leave the 10 that it passed through.
data Draft { text: Text, before: Int }

fn Draft.number(self, scale: Scale) -> Int { scale.read(@text) else @before }

pub view Stepper(id: HtmlName, label: Str, unit: Str, number: Int, scale: Scale, on.set: Int) {
  var draft: Draft? = none
  live is_mistyped = @draft is some(typed) and scale.read(typed.text) is none

  task follow_outside_changes {
    restart on number

    if @draft is some(typed) and typed.number(scale) != number { @draft = none }
  }

  fn type_in(text: Str) {
    typed = Draft { text, before: @draft?.before else number }
    @draft = typed
    on.set(typed.number(scale))
  }

  fn settle() {
    if not @is_mistyped { @draft = none }
  }

  fn nudge(is_up: Bool) {
    @draft = none
    on.set(scale.nudge(number, is_up))
  }

  <div class="stepper {id}">
    <label for={id}>{label}</label>
    <div class="controls">
      <button
        type="button"
        class="ghost icon"
        aria-label="{label}: less"
        disabled={number <= scale.low}
        on.click={nudge(false)}
      >
        <Icon name={icons.minus}/>
      </button>
      <input
        id={id}
        inputmode={if scale.is_clock { "text" } else { "numeric" }}
        autocomplete="off"
        aria-invalid={@is_mistyped}
        aria-describedby="{id}-hint"
        value={@draft?.text else scale.write(number)}
        on.input={type_in(value)}
        on.blur={settle()}
        on.keydown.enter={settle()}
        on.keydown.escape={@draft = none}
        on.keydown.up.prevent={nudge(true)}
        on.keydown.down.prevent={nudge(false)}
      />
      <button
        type="button"
        class="ghost icon"
        aria-label="{label}: more"
        disabled={number >= scale.high}
        on.click={nudge(true)}
      >
        <Icon name={icons.plus}/>
      </button>
    </div>
    if @is_mistyped and @draft is some(typed) {
      <small id="{id}-hint" class="danger" role="alert">
        "{scale.advice(typed.text)} Still using {scale.write(number)}."
      </small>
    } else {
      <small id="{id}-hint">{unit}</small>
    }
  </div>
}
