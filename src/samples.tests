// Ads for the tests.
import ./ad { Ad, Category }

pub fn sample(title: Str, description: Str = "", dollars: Int = 100) -> Ad {
  Ad { category: :sports, title, description, price_cents: dollars * 100, location: "Leeds" }
}

pub fn ad_in(category: Category, title: Str, description: Str, dollars: Int) -> Ad {
  Ad { ..sample(title, description, dollars), category }
}

pub fn bike() -> Ad {
  sample("Red mountain bike", "Trek frame, 21 gears and new disc brakes. Barely used.", 120)
}

// Returns one of six ads that have nothing to do with each other.
pub fn unrelated(number: Int) -> Ad {
  sample(["Tennis racket", "Kayak", "Golf clubs", "Yoga mat", "Ski boots", "Dartboard"][number])
}

pub fn reworded_bike() -> Ad {
  sample("Mountain bicycle, red", "Hardly used Trek with disc brakes and 21 gears.", 110)
}

pub fn oak(title: Str, dollars: Int) -> Ad { sample(title, "Solid oak. Collection only.", dollars) }

pub fn oak_table() -> Ad { oak("Oak dining table", 150) }

pub fn oak_chairs() -> Ad { oak("Oak dining chairs", 120) }

// Ads whose words overlap, some of which name others or give them prices.
pub type Goods = bike | helmet | bike_with_helmet | red_bike | oak_table | oak_chairs

pub type Offered =
  | single(Goods, is_cheap: Bool)
  | priced(Goods, Goods)
  | joined(Goods, Goods)
  | with_extra(Goods, Goods)  // Its two prices make no bundle.

fn Goods.words(self) -> Text { @name.replace("_", " ") }

pub fn Offered.ad(self) -> Ad {
  match self {
    :single(goods, is_cheap) =>
      sample(goods.words(), if is_cheap { "Collect" } else { "" }, if is_cheap { 60 } else { 100 })
    :priced(a, b) => sample("Moving", "{a.words()} $100, {b.words()} $60")
    :joined(a, b) => sample("{a.words()} and {b.words()}")
    :with_extra(a, b) => sample(a.words(), "Only $100. {b.words()} $60")
  }
}
