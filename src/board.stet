// The public list of ads in each category.
import json { Json }
import server/http { Anyone, Request }
import server/private_rows { Private }
import server/verbs { Verbs }
import ./access { Account }
import ./ad { Ad, Category }
import ./entry { term }
import ./ledger { Ledger }
import ./state { database, Listing, State }
import ./views { Paging }

pub fn add_routes(edit router: http.Router<Text>) {
  router.read("GET /categories/:category/ads", list)
}

// Saves a seller's ledger, and brings their part of the list into line with it.
pub fn save(edit state: State, account: Account, ledger: Ledger, now: Moment) {
  seller = account.seller()
  listed = ledger.entries.filter(entry => ledger.status(entry, now) is :listed)
  for id in state.listings.all_with_key(it => it.seller, seller).keys() {
    if not listed.any(entry => entry.id == id) { state.listings.remove(id) }
  }

  for entry in listed {
    ad = Ad { ..account.wording(state, entry.id).ad, category: entry.listed_under() }
    listing = Listing { seller, ad, top_at: ledger.top_at(entry), ends_at: entry.ends_at() }
    if state.listings.get(entry.id) != some(listing) { state.listings.put(entry.id, listing) }
  }

  state.ledgers.put(seller, Private(seller, ledger))
}

data PublicAd { id: Text, ad: Ad, top_at: Moment }
data PublicAds { ads: List<PublicAd>, next: Text? }
PublicAds is Json { writes_null = true }

fn list(_: Anyone, request: Request, category: Category, paging: Paging) -> PublicAds {
  now = Clock.now()
  database.read(request, state => {
    // A listing's row outlives its end, until its seller's next change.
    rows = state.listings.all_by(it => it.place).under(category.name)
    running = rows.after((category.name, now - term)).reversed()
    page = running.page(paging.from, paging.limit, (id, listing) => {
      if now >= listing.ends_at { return none }
      PublicAd { id, ad: listing.ad, top_at: listing.top_at }
    })

    PublicAds { ads: page.items, next: page.next }
  })
}
