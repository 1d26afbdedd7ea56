// The household's book of real coins, with a line for each receipt and payment.
import fields
import extra/data_table
import ../rules/game { Game }
import ../rules/purse { Reason }
import ../state
import ../story/calendar { guilders, sunday }

data Line { number: Int, date: Text, item: Text, received: Int, spent: Int }
pub Line is fields.Fields

pub view Accounts() {
  live columns = [
    data_table.column("date", "Date", sortable: false),
    data_table.column("item", "Item"),
    data_table.column("received", "Guilders in", numeric: true),
    data_table.column("spent", "Guilders out", numeric: true),
  ]
  live book = data_table.table(lines_of(state.winter), line => "{line.number}", @columns)

  purse = state.household.purse

  <section class="accounts">
    <h2>"The account book"</h2>
    <p class="prose">
      "{guilders(purse.received())} came in and {guilders(purse.spent())} went out, which leaves "
      "{guilders(purse.chest)} in the chest. "
      if state.household.debt() > 0 {
        "You still owe {guilders(state.household.debt())} for work that was finished."
      } else {
        "You owe nothing."
      }
    </p>
    <data_table.Table table={@book} label="The account book"/>
    if @book.page_count > 1 { <data_table.Footer table={@book}/> }
  </section>
}

fn lines_of(game: Game) -> List<Line> {
  var lines = List<Line>()
  for number, entry in game.household.purse.book {
    date = if game.phase_in(entry.week) == :spring { "April" } else { sunday(entry.week) }
    lines.push(Line {
      number,
      date,
      item: describe(entry.reason),
      received: entry.received,
      spent: entry.spent,
    })
  }

  lines
}

fn describe(reason: Reason) -> Text {
  match reason {
    :savings => "Savings"
    :wages => "Wages put by"
    :earnest_money => "A quarter of the bulb, earnest money"
    :wine_money(plan) => "{plan.title}, wine money"
    :bill(plan) => "{plan.title}, paid in full"
    :due(plan) => "{plan.title}, toward the promise"
  }
}
