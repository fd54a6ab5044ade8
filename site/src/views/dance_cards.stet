// Meetings and rest for each dancer, over the practice or over the full cycle.
import fields
import extra/data_table { Column, Query, column }
import widgets/tabs
import /site/src/rules/cards { Card, card_of }
import /site/src/rules/cycle { cycle_length }
import /site/src/rules/dancers { Dancer, Role, max_headcount }
import /site/src/rules/plan { Plan }
import /site/src/rules/timing { clock }
import ./badge { Badge }
import ./words { rounds }

// No cycle is longer than this, so the rounds that are left out only repeat those that show.
const most_rounds_shown = max_headcount

const figure_columns = [
  column("index", "Dancer"),
  column("met", "Partners met"),
  column("dances", "Dances"),
  column("waits", "Waits"),
  column("rest_seconds", "Rest"),
  column("longest_wait", "Waits in a row"),
]

// A round's column has the round's own number as its field.
fn round_column(round: Int) -> Column { column("{round}", "R{round + 1}", has_data: false) }

// The figures that the table can be sorted by.
data CardFigures {
  index: Int,
  met: Int,
  dances: Int,
  waits: Int,
  rest_seconds: Int,
  longest_wait: Int,
}

CardFigures is fields.Fields

fn figures_of(card: Card, round_seconds: Int) -> CardFigures {
  CardFigures {
    index: card.dancer.index,
    met: card.met().size,
    dances: card.dances(),
    waits: card.waits(),
    rest_seconds: card.waits() * round_seconds,
    longest_wait: card.longest_wait(),
  }
}

pub view DanceCards(plan: Plan) {
  var chosen_role: Role? = none
  var is_full_cycle = false

  // The movers come first, since they're the ones who wait.
  live circle = plan.rotation.circle
  live role = @chosen_role else @circle.movers()
  live round_count = if @is_full_cycle { cycle_length(plan.rotation) } else { plan.timing.rounds() }

  // The end of practice can cut its one round short, but a full cycle goes on past that.
  live round_seconds = if @is_full_cycle {
    plan.timing.partner_seconds
  } else {
    plan.timing.round_seconds()
  }

  <section class="chapter" id="cards">
    <hgroup>
      <h2>"Dance cards"</h2>
      <p>
        "Meetings and rest for each dancer, and then their partner in each round."
        <span class="narrow-only">" Swipe sideways to see them."</span>
      </p>
    </hgroup>
    <div class="choices">
      <tabs.Tabs
        id="roles"
        aria-label="Role"
        items={Role.all}
        selected={@role}
        on.select={@chosen_role = value}
      >
        view label(item) { "{item.title} ({@circle.headcount(item)})" }
      </tabs.Tabs>
      <div class="segmented" role="group" aria-label="Rounds to count">
        <button aria-pressed={not @is_full_cycle} on.click={@is_full_cycle = false}>
          "Practice, {rounds(plan.timing.rounds())}"
        </button>
        <button aria-pressed={@is_full_cycle} on.click={@is_full_cycle = true}>
          "Full cycle, {rounds(cycle_length(plan.rotation))}"
        </button>
      </div>
    </div>
    <tabs.Panel id="roles">
      <CardTable
        cards={@circle.dancers(@role).map(dancer => card_of(plan.rotation, dancer, @round_count))}
        role={@role}
        rounds_shown={min(@round_count, most_rounds_shown)}
        others={@circle.headcount(@role.other())}
        round_seconds={@round_seconds}
      />
    </tabs.Panel>
    if @round_count > most_rounds_shown {
      <p class="muted">
        "All {@round_count} rounds are counted. The first {most_rounds_shown} are listed, and the rest repeat them."
      </p>
    }
  </section>
}

view CardTable(cards: List<Card>, role: Role, rounds_shown: Size, others: Int, round_seconds: Int) {
  var query = Query { page_size: max_headcount }
  live rows = cards.map(card => figures_of(card, round_seconds))
  live columns = figure_columns + List.filled_by(rounds_shown, round => round_column(round))
  live table =
    data_table.table(@rows, row => "{row.index}", @columns, @query, on.query: @query = value)

  <data_table.Table
    table={@table}
    label="Dance cards"
    empty="There are no {role.plural}."
    cards={false}
    class="card-table pin-first"
  >
    view cell(row, field) {
      match field {
        "index" => <Badge dancer={Dancer { role, index: row.index }}/>
        "met" => "{row.met} of {others}"
        "rest_seconds" => "{clock(row.rest_seconds)}"
        else => if field.to_int() is some(round) {
          <Partner partner={cards[row.index].partners[round]}/>
        } else {
          "{@table.cell_text(row, field)}"
        }
      }
    }
  </data_table.Table>
}

view Partner(partner: Dancer?) {
  match partner {
    some(dancer) => <span class="partner {dancer.role.name}">{dancer.tag()}</span>
    none => <span class="partner wait">"wait"</span>
  }
}
