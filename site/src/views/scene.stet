// The customer at the window. The sun crosses the sky as the shift goes on.
import ../rules/money { spoken, worth }
import ../rules/sale { Sale }
import ../rules/shift { Shift }
import ../rules/till { Served }
import ./landscape { Landscape, Parked }
import ./portrait { Mood, Portrait, look_of }

const thanks: List<Text> = [
  "Good on ya. See you on the way back.",
  "Ta. Haven’t had it counted back in years.",
  "Beauty. Quicker than the machine.",
  "That’s the lot. Cheers!",
]

pub view Scene(shift: Shift, has_lost_progress: Bool) {
  sale = shift.till.latest_sale() else return
  (customer, number) = (shift.visit.customer, shift.customer_number())
  looks = look_of(customer)
  reaction = shift.till.just_served().map(served => mood_after(served, shift))

  <section class="scene hour-{number}" aria-label="Customer">
    <div class="sun" style.left="{30 + number * 7}%"></div>
    <Landscape class="land"/>
    <Parked key={number} class="parked" vehicle={looks.vehicle} paint={looks.shirt}/>
    <div key={number} class="visitor">
      <Portrait class="portrait" looks={looks} mood={reaction else :waiting}/>
      <div class="bubble">
        <h2 class="caption">"{customer.called}, {customer.role}"</h2>
        <p>
          if reaction is some(mood) {
            {farewell(mood, number)}
          } else {
            {customer.greeting}
            if offer(sale) is some(words) { " " <b>{words}</b> }
          }
        </p>
      </div>
    </div>
    if has_lost_progress {
      <p class="alert warning" role="alert">
        "Your saved progress couldn’t be read, so this is a fresh start."
      </p>
    }
  </section>
}

fn offer(sale: Sale) -> Text? {
  if sale.has_extra() { "Hang on, I’ve got the {spoken(worth(sale.extra))}." } else { none }
}

fn mood_after(served: Served, shift: Shift) -> Mood {
  if shift.seems_right(served) {
    :pleased
  } else if served.mistake() < 0 {
    :puzzled
  } else {
    :cross
  }
}

fn farewell(mood: Mood, customer_number: Int) -> Text {
  match mood {
    :puzzled => "That seems generous. Well, if you say so!"
    :cross => "Feels a bit light. I’ll be counting it again outside."
    else => thanks[customer_number % thanks.size]
  }
}
