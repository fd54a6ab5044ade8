// Meetings and rest for each dancer, over the practice or over the full cycle.
import fields
import extra/data_table { Query, column }
import widgets/tabs
import /site/src/rules/cards { Card, card_of }
import /site/src/rules/cycle { cycle_length }
import /site/src/rules/dancers { Dancer, Role, max_headcount }
import /site/src/rules/plan { Plan }
import /site/src/rules/timing { clock }
import ./badge { Badge }
import ./words { rounds }

// No cycle is longer than this, so the rounds that are left out only repeat those that show.
const most_rounds_shown = max_headcount

const columns = [
  column("index", "Dancer"),
  column("met", "Partners met"),
  column("dances", "Dances"),
  column("waits", "Waits"),
  column("rest_seconds", "Rest"),
  column("longest_wait", "Waits in a row"),
  column("order", "Round by round", cell_class: "wrap", has_data: false),
]

// The figures that the table can be sorted by.
data Tally { index: Int, met: Int, dances: Int, waits: Int, rest_seconds: Int, longest_wait: Int }
Tally is fields.Fields

fn tally(card: Card, round_seconds: Int) -> Tally {
  Tally {
    index: card.dancer.index,
    met: card.met().size,
    dances: card.dances(),
    waits: card.waits(),
    rest_seconds: card.waits() * round_seconds,
    longest_wait: card.longest_wait(),
  }
}

pub view DanceCards(plan: Plan) {
  var chosen_role: Role? = none
  var is_full_cycle = false

  // The movers come first, since they're the ones who wait.
  live circle = plan.rotation.circle
  live role = @chosen_role else @circle.movers()
  live round_count = if @is_full_cycle { cycle_length(plan.rotation) } else { plan.timing.rounds() }

  <section class="chapter" id="cards">
    <hgroup>
      <h2>"Dance cards"</h2>
      <p>"Meetings and rest for each dancer."</p>
    </hgroup>
    <div class="choices">
      <tabs.Tabs
        id="roles"
        aria-label="Role"
        items={Role.all}
        selected={@role}
        on.select={@chosen_role = value}
      >
        view label(item) { "{item.title} ({@circle.headcount(item)})" }
      </tabs.Tabs>
      <div class="segmented" role="group" aria-label="Rounds to count">
        <button aria-pressed={not @is_full_cycle} on.click={@is_full_cycle = false}>
          "Practice, {rounds(plan.timing.rounds())}"
        </button>
        <button aria-pressed={@is_full_cycle} on.click={@is_full_cycle = true}>
          "Full cycle, {rounds(cycle_length(plan.rotation))}"
        </button>
      </div>
    </div>
    <tabs.Panel id="roles">
      <CardTable
        cards={@circle.dancers(@role).map(dancer => card_of(plan.rotation, dancer, @round_count))}
        role={@role}
        others={@circle.headcount(@role.other())}
        round_seconds={plan.timing.round_seconds()}
      />
    </tabs.Panel>
  </section>
}

view CardTable(cards: List<Card>, role: Role, others: Int, round_seconds: Int) {
  var query = Query { page_size: max_headcount }
  live tallies = cards.map(card => tally(card, round_seconds))
  live table =
    data_table.table(@tallies, row => "{row.index}", columns, @query, on.query: @query = value)

  <data_table.Table table={@table} label="Dance cards" empty="There are no {role.plural}.">
    view cell(row, field) {
      match field {
        "index" => <Badge dancer={Dancer { role, index: row.index }}/>
        "met" => "{row.met} of {others}"
        "rest_seconds" => "{clock(row.rest_seconds)}"
        "order" => if cards.get(row.index) is some(card) { <Order partners={card.partners}/> }
        else => "{@table.cell_text(row, field)}"
      }
    }
  </data_table.Table>
}

view Order(partners: List<Dancer?>) {
  <ol class="order">
    for round, partner in partners[..min(partners.size, most_rounds_shown)] key round {
      if partner is some(dancer) {
        <li class={dancer.role.name} title="Round {round + 1}">{dancer.tag()}</li>
      } else {
        <li class="wait" title="Round {round + 1}">"wait"</li>
      }
    }
    if partners.size > most_rounds_shown { <li class="more">"and so on"</li> }
  </ol>
}
