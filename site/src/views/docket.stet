// The two ends of a count: the docket with its total, and the customer's payment.
import ../rules/money { dollars, spoken, worth }
import ../rules/sale { Sale }
import ./cash { Cash }

// The cash total is hers to work out, so it's only written in once the sale is over.
pub view Docket(sale: Sale, is_over: Bool) {
  <section class="docket paper" aria-label="Docket">
    <h2 class="caption">"Docket"</h2>
    <dl>
      for index, line in sale.lines key index {
        <div class="item"><dt>{line.label}</dt><dd>{dollars(line.price)}</dd></div>
      }
      <div class="total"><dt>"Total"</dt><dd>{dollars(sale.total())}</dd></div>
      if is_over and sale.needs_rounding() {
        <div class="rounded"><dt>"In cash"</dt><dd>{dollars(sale.due)}</dd></div>
      }
    </dl>
  </section>
}

pub view Payment(sale: Sale) {
  <section class="payment" aria-label="Payment">
    <div class="tendered" class.many={sale.tendered.size > 2} aria-hidden="true">
      for index, piece in sale.tendered key index { <Cash piece={piece} class="offered"/> }
    </div>
    if sale.has_extra() {
      <div class="extra" aria-hidden="true">
        for index, piece in sale.extra key index { <Cash piece={piece}/> }
      </div>
    }
    <p>
      "Pays " <strong>{spoken(sale.count_to())}</strong>
      if sale.has_extra() { " and " <strong>{spoken(worth(sale.extra))}</strong> }
    </p>
  </section>
}
