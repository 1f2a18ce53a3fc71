// The people who stop at the roadhouse, and what they buy.
import json { Json }
import random { Rng }
import ./sale { Line, Price }

// These are sold by measure, which is where most odd cents come from. `least` and `most` are in
// hundredths of a unit.
table Measured | label: Str      | unit: Str | cents_a_unit: Int | least: Int | most: Int {
  diesel       | "Diesel"        | "L"       | 249               | 800        | 3200
  unleaded     | "Unleaded"      | "L"       | 237               | 400        | 1700
  gas          | "Gas refill"    | "kg"      | 620               | 200        | 600
  jerky        | "Camel jerky"   | "kg"      | 7890              | 5          | 18
  lollies      | "Mixed lollies" | "kg"      | 2190              | 10         | 35
  mangoes      | "Mangoes"       | "kg"      | 790               | 50         | 190
  sausages     | "Snags"         | "kg"      | 1690              | 40         | 150
}

table Shelved  | label: Str     | price: Price {
  pie          | "Meat pie"     | 650
  sausage_roll | "Sausage roll" | 520
  iced_coffee  | "Iced coffee"  | 485
  flat_white   | "Flat white"   | 500
  water        | "Cold water"   | 349
  ice          | "Bag of ice"   | 600
  lamington    | "Lamington"    | 375
  fly_net      | "Fly net"      | 799
  postcard     | "Postcard"     | 160
  icy_pole     | "Icy pole"     | 210
}

pub table Customer | called: Str | role: Str           | buys: Measured | greeting: Str {
  dazza            | "Dazza"     | "road train driver" | :jerky         | "Six hundred k’s to go, and I’m out of snacks."
  noreen           | "Noreen"    | "grey nomad"        | :gas           | "Third lap of the country. Kev’s asleep in the van."
  lena             | "Lena"      | "backpacker"        | :unleaded      | "On the map it looked so much closer."
  clarrie          | "Clarrie"   | "head stockman"     | :diesel        | "Might rain. Said that last year, too."
  priya            | "Priya"     | "clinic nurse"      | :mangoes       | "Two more stations to see before dark."
  spud             | "Spud"      | "opal miner"        | :diesel        | "This is the week. I can feel it."
  kirra            | "Kirra"     | "park ranger"       | :diesel        | "Watch for camels past the second grid."
  hiro             | "Hiro"      | "touring rider"     | :unleaded      | "I have swallowed so many flies."
  shaz             | "Shaz"      | "cattle carter"     | :lollies       | "Don’t mind the smell, that’s the passengers."
  col              | "Col"       | "shearers’ cook"    | :sausages      | "Fourteen to feed, and they all complain."
  mei              | "Mei"       | "geologist"         | :diesel        | "Your car park’s a billion years old, you know."
  wal              | "Wal"       | "retired postie"    | :gas           | "No rush. I’ve got till about March."
}

pub Customer is Json

pub fn Customer.fill_basket(self, edit rng: Rng) -> List<Line> {
  goods = @buys
  amount = goods.least + rng.below(goods.most - goods.least)
  measured = Line {
    label: goods.label_for(amount),
    price: Price((amount * goods.cents_a_unit + 50) / 100),
  }

  from_shelves = rng.below(3)
  [measured]
    + rng.sample(Shelved.all, from_shelves).map(it => Line { label: it.label, price: it.price })
}

// The pump can stop at any price.
pub fn fuel_for(price: Price) -> Line {
  fuel = Measured.unleaded
  Line { label: fuel.label_for((price * 100 + fuel.cents_a_unit / 2) / fuel.cents_a_unit), price }
}

fn Measured.label_for(self, hundredths: Int) -> Text {
  "{@label} {hundredths / 100}.{(hundredths % 100).zero_pad(2)} {@unit}"
}
