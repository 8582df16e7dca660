import ./samples { sample }

fn found(title: Str, description: Str) -> Text {
  of(sample(title, description, 120)).map(part => "{part.name}={part.cents}").join("; ")
}

expect found("Moving sale", "Oak desk $40, lamp 12.50 eur") == "Oak desk=4000; lamp=1250"
expect found("Moving sale", "$1,200 piano\n$10 new lamp") == "piano=120000; new lamp=1000"

expect found("Moving sale", "1. Desk\n40€\n2. Lamp\n10€")
  == "Moving sale\n1. Desk=4000; 2. Lamp=1000"

expect found("For sale", "$40 desk, $10 lamp") == "desk=4000; lamp=1000"
expect found("Moving sale", "Desk ($40), lamp ($10)") == "Desk=4000; lamp=1000"
expect found("Moving sale", "- Desk: 120\n- Lamp: 10") == "Desk=12000; Lamp=1000"
expect found("Moving sale", "Desk 100\nLamp 20") == "Desk=10000; Lamp=2000"
expect found("Desk $40 lamp $40", "") == "Desk=4000; lamp=4000"
expect found("Bike", "Only $120. Helmet $20") == ""

expect found("Bike", "Only $120. Helmet $20. Lock $10")
  == "Bike\nOnly=12000; Helmet=2000; Lock=1000"

expect found("Bike $120", "Helmet $20") == "Bike=12000; Helmet=2000"
expect found("Bike", "Rides well. Also a helmet for $20") == "Bike=12000; Also a helmet for=2000"

expect found("Clearance", "Desk, paid $400, now $40\nLamp $10\n$45 for both")
  == "Desk, paid $400, now=4000; Lamp=1000"

test "in a paragraph, a name begins with its price's sentence, if that names anything" {
  (description, names) = each(
    ("Moving house. Desk $40. Solid oak! Lamp $10. Brass.", "Desk=4000; Lamp=1000"),
    ("Desk. Oak. $40. Lamp. Brass. Only $10.", "Desk. Oak=4000; Lamp. Brass. Only=1000"),
    ("$40 desk. Solid oak. $10 lamp. Brass.", "desk. Solid oak=4000; lamp. Brass=1000"),
    ("Desk. Oak, $40\nLamp. Brass, $10", "Desk. Oak=4000; Lamp. Brass=1000"),
    ("Desk. Oak, $40. Lamp. Brass, $10", "Oak=4000; Brass=1000"),  // This is the rule's limit.
  )
  expect found("Moving sale", description) == names
}

test "an item with several prices is one item" {
  description = each(
    "Was $200, now $120",
    "Paid $400 last year, yours for $120",
    "Rides well, $120. Delivery $10",
    "Rides well, $120. Can be sent, $10 for shipping",
    "Rides well, $120, but will take $100",
    "This model is $400 new. Mine has a dent, so $120",
    "New tires ($60) fitted last month. Asking $120",
    "Gears: 21\nWeight: 12",
    "Price: 120\nGears: 21",
    "Between $100-$120",
    "Serial 99999999999999999999999 $, rides well $120",
  )
  expect found(each("Bike", "Bike, $120"), description) == ""
}

test "rates of different periods are one item, however they're written" {
  description = each(
    "Rent 30€ PER WEEK, long stay 120 eur / month",
    "Rent $30 (per week), long stay $120 (per month)",
    "$30 per week, or $25 per week for students",
    "Road tax $30 a year. Price $120. New clutch $45",
    "$30 per week or $120 per month. Also has parking",
    "Also has parking.\nRent $30 per week or $120 per month",
  )
  expect found("Room", description) == ""
}

test "these are still bundles" {
  (title, description, count) = each(
    ("Moving sale", "Desk $40. A year old. Lamp $10", 2),
    ("Rooms", "Attic $100 per week with bills\nCellar $120 per week with bills", 2),
    ("Rooms", "Attic $100 per week, cellar $120 per week, or $500 per month", 3),
    ("Room", "$120 per week. Also parking for $20 per month", 2),
    ("Bike", "$120. Also $20 for a helmet", 2),
    ("Bike", "$120\n$20 helmet also available", 2),
    ("Lamp $10, desk $40", "Asking $40", 2),
    ("Moving sale", "Desk was 200 now 120\nLamp was 20 now 10", 2),
    ("Bikes", "Racer with 21 gears 120\nTandem with 7 gears 90", 2),
    ("Moving sale", "$120, or $130 delivered\nDesk: 100\nLamp: 20", 2),
  )
  expect of(sample(title, description, 120)).size == count
}

test "a long list counts as twelve items" {
  expect of(sample("Books", "novel $1, ".repeat(200))).size == 12
}

test "any mix of prices and words gives parts that are quoted from the ad" (picks: List<u8>) {
  pieces: List<Text> = [
    "$", "€", "eur", "12", "3.5", " ", " ", "\n", ",", "lamp", "also", "was", "/", " a ", "week",
  ]
  text = picks.first_items(300).map(pick => pieces[Int(pick) % pieces.size]).join("")
  parts = of(sample("Desk", text))
  expect parts.size != 1 and parts.all(part => "Desk\n{text}".contains(part.name))
}

type Span = hour | day | night | week | month | year
type Link = per | a | an | slash
type Label = desk | lamp | unnamed | remark
type Layout = sentences | lines | prices_first | names_above

data Mention { label: Label, rate: (Link, Span)? }

fn Mention.is_named(self) -> Bool { @label is :desk | :lamp }

fn Mention.written(self, pounds: Int, layout: Layout) -> Text {
  price = match @rate {
    none => "£{pounds}"
    some((:slash, span)) => "£{pounds}/{span.name}"
    some((link, span)) => "£{pounds} {link.name} {span.name}"
  }

  name = if @is_named() { @label.name } else { "" }
  paid = if @label is :remark { "paid " } else { "" }
  match layout {
    :sentences => "{name} {paid}{price}. "
    :lines => "{name} {paid}{price}\n"
    :prices_first => "{paid}{price} {name}\n"
    :names_above => "{name}\n{paid}{price}\n"
  }
}

test "prices make a bundle only when two of one kind have names" (
  drawn: List<Mention>,
  layout: Layout,
) {
  // Short ads are the ones that may go either way.
  for mentions in drawn.first_items(40).chunks(4) {
    text = List.filled_by(mentions.size, at => mentions[at].written(10 + at, layout)).join("")
    kinds = mentions.filter(it => it.is_named()).map(it => it.rate.map(rate => rate.1))
    is_bundle = kinds.any(kind => kinds.count(other => other == kind) >= 2)
    drawn_ad = sample("Red bike", text, 10)
    counted = Reading(drawn_ad).parts(drawn_ad, :at_its_sentence)
    expect of(drawn_ad) == if is_bundle and counted.size >= 2 { counted } else { [] }

    // The count can miss an item on a line with a remark such as "paid £13 a year".
    may_miss =
      layout is :sentences and mentions.any(it => it.label is :remark and it.rate is not none)
    expect may_miss or counted.size >= kinds.size
  }
}

type Goods = desk | lamp | phone | car_seats
type Detail = width | seat_height | bedrooms | mileage | frame_size

type Line = item(Goods) | detail(Detail) | remark(is_before: Bool) | phone_number(is_split: Bool)

fn Line.written(self, number: Int, link: Str) -> Text {
  match self {
    :item(goods) => "{goods.name.replace("_", " ")}{link}{number}"
    :detail(detail) => "{detail.name.replace("_", " ")}{link}{number}"
    :remark(true) => "Oak finish, was{link}{number}"
    :remark(false) => "Local delivery{link}{number}"
    :phone_number(true) => "Ring Ann{link}07700 900123"
    :phone_number(false) => "Phone{link}07700900123"
  }
}

test "in a list with no currency, only the lines that price an item count" (
  drawn: List<Line>,
  has_colons: Bool,
) {
  // The first line's number is the ad's price.
  for lines in drawn.first_items(40).chunks(4) {
    link = if has_colons { ": " } else { " " }
    text = List.filled_by(lines.size, at => lines[at].written(120 + at, link)).join("\n")
    items = lines.count(line => line is :item(_))
    expect of(sample("For sale", text, 120)).size
      == if lines[0] is :item(_) and items >= 2 { items } else { 0 }
  }
}
