// The shift's sales, with what each mistake did to the drawer.
import fields
import extra/data_table
import ../rules/advice { topic }
import ../rules/money { dollars, signed_dollars, worth }
import ../rules/shift { Shift }
import ../rules/till { Served }
import ../rules/visits { Visit }

data Entry { customer: Text, due: Int, paid: Int, owed: Int, given: Int, slips: Text, mistake: Int }
Entry is fields.Fields

fn entry_for(visit: Visit, served: Served) -> Entry {
  Entry {
    customer: visit.customer.called,
    due: served.sale.due,
    paid: served.sale.paid(),
    owed: served.sale.change,
    given: worth(served.given),
    slips: visit.reading.stumbles.map(topic).join(", "),
    mistake: served.mistake(),
  }
}

fn entries(shift: Shift) -> List<Entry> {
  (visits, served) = (shift.visits(), shift.till.served)
  List.filled_by(served.size, index => entry_for(visits[index], served[index]))
}

pub view Ledger(shift: Shift) {
  // On a phone, ledger.css finds some of these columns by their headings.
  live columns = [
    data_table.column("customer", "Customer"),
    data_table.column("due", "In cash", numeric: true),
    data_table.column("paid", "Paid", numeric: true),
    data_table.column("owed", "Change", numeric: true),
    data_table.column("given", "You gave", numeric: true),
    data_table.column("slips", "Stumbled on", cell_class: "wrap"),
    data_table.column("mistake", "Drawer", numeric: true),
  ]
  live table = data_table.table(entries(shift), entry => entry.customer, @columns)

  <section class="ledger">
    <data_table.Table table={@table} label="Sales" cards={false}>
      view cell(entry, field) {
        match field {
          "due" => "{dollars(entry.due)}"
          "paid" => "{dollars(entry.paid)}"
          "owed" => "{dollars(entry.owed)}"
          "given" => "{dollars(entry.given)}"
          "mistake" => <span class="mistake" class.costly={entry.mistake != 0}>
            {signed_dollars(entry.mistake)}
          </span>
          else => "{@table.cell_text(entry, field)}"
        }
      }
    </data_table.Table>
    <p class="net">"Net of your mistakes " <b>{signed_dollars(shift.till.net_mistakes())}</b></p>
  </section>
}
