// The four things that the drill watches.
import json { Json }
import ./money { dollar, worth }
import ./sale { Sale }

// Any less change than this is too short a count to show that she can keep it.
pub const long_count = 5 * dollar

pub table Skill | title: Str {
  rounding      | "Rounding"
  dollar        | "Crossing a dollar"
  extra         | "Extra coins"
  count         | "Keeping count"
}

pub Skill is Json

pub spec fn Skill.is_needed_for(self, sale: Sale) -> Bool {
  match self {
    :rounding => sale.lines.sum(line => line.price) % 5 != 0
    :dollar => (worth(sale.tendered) + worth(sale.extra) - sale.due) % 100 != 0
    :extra => sale.extra.size > 0
    :count => worth(sale.tendered) + worth(sale.extra) - sale.due >= 500
  }
}

pub fn Skill.is_called_for_by(self, sale: Sale) -> Bool {
  claim result == @is_needed_for(sale)

  match self {
    :rounding => sale.needs_rounding()
    :dollar => sale.crosses_dollar()
    :extra => sale.has_extra()
    :count => sale.change >= long_count
  }
}

// A wobble is a slip that cost nothing, usually because she caught it.
pub type Mark = clean | wobble | stumble
pub Mark is Json
