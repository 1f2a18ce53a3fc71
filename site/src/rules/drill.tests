import json
import ./change { find_change }
import ./shift { Move }

// `choose` picks one of the figures on offer, and `count_out` lays down the change, give or take.
type Choice = Int where 0 <= it < 4
type Step = make(Move) | choose(Choice) | count_out(Miscount) | hand_over | move_on(seed: u16)
type Steps = List<Step> where it.size <= 30

table Miscount  | cents: Int {
  right         | 0
  five_over     | 5
  five_under    | -5
  a_dollar_over | 100
  a_note_under  | -1000
}

fn act(edit drill: Drill, step: Step) {
  match step {
    :make(move) => drill.shift.make(move)
    :choose(choice) => {
      sale = drill.shift.till.sale else return
      question = drill.shift.visit.calls.next_question(sale) else return
      cents = question.choices(sale).get(choice) else return
      drill.shift.make(:call(cents))
    }
    :count_out(miscount) => {
      sale = drill.shift.till.sale else return
      amount = sale.change + miscount.cents - worth(drill.shift.till.mat)
      pile = find_change(amount, drill.shift.till.drawer) else return
      for piece in pile { drill.shift.make(:pick_up(piece)) }
    }
    :hand_over => drill.hand_over()
    :move_on(seed) => drill.move_on(seed)
  }
}

fn survives_a_reload(drill: Drill) -> Bool { json.try_decode<Drill>(json.encode(drill)) == drill }

// The claims say nothing of a call that panics, or of what's read back from storage.
test "whatever she does, nothing panics and nothing is lost in a reload" (steps: Steps) {
  var drill = Drill()
  for step in steps {
    act(edit drill, step)
    expect survives_a_reload(drill)
  }
}

test "a careless trainee's last four shifts are kept, each with the net of its mistakes" {
  var drill = Drill(), rng = random.new(each(1..=3)), nets = List<Int>()
  for _ in 1..=6 {
    var net = 0
    for _ in 0..8 {
      sale = copy drill.shift.till.sale else panic("no sale is open")
      total = sale.lines.sum(line => line.price)
      owed = worth(sale.tendered + sale.extra) - total - [0, -1, -2, 2, 1][total % 5]
      for _ in 0..rng.below(3) { act(edit drill, :choose(Choice(rng.below(4)))) }
      act(edit drill, :count_out(Miscount.all[rng.below(Miscount.all.size)]))
      net += owed - worth(drill.shift.till.mat)
      drill.hand_over()
      drill.move_on(rng.below(1000))
      expect survives_a_reload(drill)
    }

    nets.insert(0, net)
    drill.start_next_shift(rng.below(1000))
  }

  expect drill.results.map(it => it.number) == [6, 5, 4, 3]
  expect drill.results.map(it => it.discrepancy) == nets[..4]
}
