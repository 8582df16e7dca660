// Ads for the tests.
import ./ad { Ad, Category }

pub fn sample(title: Str, description: Str = "", dollars: Int = 100) -> Ad {
  Ad { category: :sports, title, description, price_cents: dollars * 100, location: "Leeds" }
}

pub fn ad_in(category: Category, title: Str, description: Str, dollars: Int) -> Ad {
  Ad { ..sample(title, description, dollars), category }
}

pub fn bike() -> Ad {
  sample("Red mountain bike", "Trek frame, 21 gears and new disc brakes. Barely used.", 120)
}

// Returns one of six ads that have nothing to do with each other.
pub fn unrelated(number: Int) -> Ad {
  sample(["Tennis racket", "Kayak", "Golf clubs", "Yoga mat", "Ski boots", "Dartboard"][number])
}

pub fn reworded_bike() -> Ad {
  sample("Mountain bicycle, red", "Hardly used Trek with disc brakes and 21 gears.", 110)
}

pub fn oak(title: Str, dollars: Int) -> Ad { sample(title, "Solid oak. Collection only.", dollars) }

pub fn oak_table() -> Ad { oak("Oak dining table", 150) }

pub fn oak_chairs() -> Ad { oak("Oak dining chairs", 120) }

pub fn trek() -> Ad { sample("Red mountain bike", "Trek, 21 gears", 120) }

pub fn reworded_trek() -> Ad { sample("Mountain bicycle, red", "21 gears. Trek!", 110) }

pub fn focus() -> Ad {
  sample("Ford Focus", "New clutch £450, new tyres £200. Drives well, long MOT.", 1500)
}

// Returns an ad whose description has been added to that many times.
pub fn coat(wearer: Str, edits: Size) -> Ad {
  added = [". Collection only.", " Lined.", " Hooded.", " Belted."].first_items(edits).join("")
  sample("{wearer} winter coat", "Warm wool, navy, hardly worn{added}", 30)
}

// The tyres are on the bike, so this has two items whichever order its sentences are in.
pub fn bike_and_helmet(order: [Int] = [0, 1, 2]) -> Ad {
  sentences: List<Text> = ["Trek bike £120.", "New tyres £30.", "Giro helmet £20."]
  ad_in(:other, "Bike and helmet", order.map(at => sentences[at]).join(" "), 120)
}

// Ads whose words overlap, some of which name others or give them prices.
pub type Goods = bike | helmet | bike_with_helmet | red_bike | oak_table | oak_chairs

pub type Offered =
  | single(Goods, is_cheap: Bool)
  | priced(Goods, Goods)
  | joined(Goods, Goods)
  | with_extra(Goods, Goods)  // Its two prices make no bundle.

fn Goods.words(self) -> Text { @name.replace("_", " ") }

pub fn Offered.ad(self) -> Ad {
  match self {
    :single(goods, is_cheap) =>
      sample(goods.words(), if is_cheap { "Collect" } else { "" }, if is_cheap { 60 } else { 100 })
    :priced(a, b) => sample("Moving", "{a.words()} $100, {b.words()} $60")
    :joined(a, b) => sample("{a.words()} and {b.words()}")
    :with_extra(a, b) => sample(a.words(), "Only $100. {b.words()} $60")
  }
}
