// Sales that are made to fit the drawer. Random ones can all miss what little a bare drawer can
// still change, so these settle whether it allows a skill.
import ./change { can_make, find_change, is_within }
import ./customers { fuel_for }
import ./money { Piece, dollar, how_many, worth }
import ./sale { Price, Sale }
import ./skills { Skill, long_count }

// Nobody adds a note when the others are enough, and extra coins are offered to even the change up.
pub spec fn can_serve(sale: Sale, drawer: [Piece]) -> Bool {
  sale.change < 10000
    and (sale.extra.is_empty() or sale.change % 50 == 0)
    and can_make(sale.change, drawer)
}

pub spec fn allows(drawer: [Piece], skill: Skill) -> Bool {
  any sale: Sale { can_serve(sale, drawer) and skill.is_needed_for(sale) }
}

pub fn standby_sale(skill: Skill, drawer: [Piece]) -> Sale? {
  claim if result is some(sale) { can_serve(sale, drawer) and skill.is_needed_for(sale) }
  claim (result is not none) == allows(drawer, skill)

  match skill {
    :rounding => Sale.paid_exactly([fuel_for(2002)])
    :dollar => fuel_sale(try silver_change(drawer), [])
    :extra => fuel_sale(try least_change(drawer, 50, 50), [:twenty_cents])
    :count => sale_owed_at_least(long_count, drawer)
  }
}

pub fn sale_owed_at_least(least: Size, drawer: [Piece]) -> Sale? {
  claim if result is some(sale) { can_serve(sale, drawer) and sale.change >= least }
  claim (result is not none) == any sale: Sale { can_serve(sale, drawer) and sale.change >= least }

  prove every pile: List<Piece> { worth(pile) % 5 == 0 } by { worth_is_round(pile) }
  fuel_sale(try least_change(drawer, least, 5), [])
}

// One silver coin is enough to cross a dollar, and nothing else will do.
fn silver_change(drawer: [Piece]) -> Int? {
  claim match result {
    some(cents) => 0 < cents < 100 and can_make(cents, drawer)
    none => every pile: List<Piece> {
      if is_within(pile, drawer) { worth(pile) % 100 == 0 }
    }
  }

  if drawer.first_where(it => it.is_silver()) is some(coin) {
    prove is_within([coin], drawer) and worth([coin]) == coin.cents
    return coin.cents
  }

  prove every pile: List<Piece> {
    if is_within(pile, drawer) { worth(pile) % 100 == 0 }
  } by {
    prove every piece in pile { how_many(pile, piece) > 0 and drawer.has(piece) }
    worth_is_round(pile)
  }

  none
}

proof fn worth_is_round(pile: [Piece]) {
  claim worth(pile) % 5 == 0
  claim if every piece in pile { not piece.is_silver() } { worth(pile) % 100 == 0 }

  if pile.size > 0 { worth_is_round(pile[1..]) }
}

// The first multiple of `step`, from `least` up to $100, that the drawer can make.
fn least_change(drawer: [Piece], least: Int, step: Int) -> Int? {
  claim match result {
    some(cents) => least <= cents < 10000 and cents % step == 0 and can_make(cents, drawer)
    none => every cents in least..10000 { cents % step != 0 or not can_make(cents, drawer) }
  }

  for cents in least..100 * dollar {
    if cents % step == 0 and find_change(cents, drawer) is not none { return cents }
  }

  none
}

fn fuel_sale(change: Int, extra: [Piece]) -> Sale {
  require 0 <= change < 100 * dollar and change % 5 == 0 and worth(extra) % 5 == 0
  claim result.change == change and result.extra == extra

  note = [Piece.twenty_dollars, :fifty_dollars].first_where(it => it.cents > change)
    else :hundred_dollars
  fuel = fuel_for(Price(note.cents + worth(extra) - change))
  Sale.paid_with([fuel], [note], extra) else panic("the change is more than the extra coins")
}
