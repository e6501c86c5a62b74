// How often each friend has covered each other, since the circle began.
import avatar { Avatar }
import locale
import extra/data_table
import ../../../src/calendar { Carried }

pub view CarriedTable(pairs: List<Carried>) {
  live columns = [
    data_table.column("giver", "Friend"),
    data_table.column("receiver", "Carried"),
    data_table.column("days", "Days"),
    data_table.column("latest", "Most recently"),
  ]
  live table =
    data_table.table(pairs, pair => pair.id, @columns, default_sort: "-days", is_paged: false)

  <section class="card stack">
    <h2>"Who has carried whom"</h2>
    if pairs.is_empty() {
      <p class="muted">
        "Nobody has been covered yet. Each spare day that's given will be counted here."
      </p>
    } else {
      <data_table.Table table={@table} label="Who has carried whom" style.max-height="70vh">
        view cell(pair, field) {
          match field {
            "giver" => <Person name={pair.giver}/>
            "receiver" => <Person name={pair.receiver}/>
            "latest" => <span class="figure">{locale.date(pair.latest)}</span>
            else => <span class="figure">{@table.cell_text(pair, field)}</span>
          }
        }
      </data_table.Table>
    }
  </section>
}

view Person(name: Str) {
  <span class="person"><Avatar name={name} class="wide-only"/><strong>{name}</strong></span>
}
