// The public list of ads in each category.
import json { Json }
import server/http { Anyone, Request }
import server/private_rows { Private }
import server/verbs { Verbs }
import ./access { Account }
import ./ad { Ad, Category }
import ./entry { term }
import ./ledger { Ledger, waiting_period }
import ./state { database, Listing, State }
import ./views { Paging }

pub fn add_routes(edit router: http.Router<Text>) {
  router.read("GET /categories/:category/ads", list)
}

// Saves a seller's ledger, and brings their part of the list into line with it.
pub fn save(edit state: State, account: Account, ledger: Ledger, now: Moment) {
  // The seller's rows on the list are just their listed ads.
  claim every id: Text {
    (state.listings.row(id)?.seller == account.seller())
      == any entry in ledger.entries { entry.id == id and ledger.status(entry, now) is :listed }
  }

  claim saves_only(state, old state, account, ledger)
  claim identical(state.submissions, old state.submissions)
  claim identical(state.appeals, old state.appeals)

  seller = account.seller()
  listed = ledger.entries.filter(entry => ledger.status(entry, now) is :listed)
  ids = state.listings.all_with_key(it => it.seller, seller).keys()
  for done, id in ids {
    invariant spares_others(state, old state, seller)
    invariant every each: Text {
      if state.listings.row(each)?.seller == seller {
        ids[done..].has(each) or listed.any(entry => entry.id == each)
      }
    }

    if not listed.any(entry => entry.id == id) { state.listings.remove(id) }
  }

  for done, entry in listed {
    invariant every id: Text {
      if state.listings.row(id)?.seller == seller { listed.any(each => each.id == id) }
    }

    invariant every each in listed[..done] { state.listings.row(each.id)?.seller == seller }

    ad = Ad { ..account.wording(state, entry.id).ad, category: entry.listed_under() }
    listing = Listing { seller, ad, top_at: ledger.top_at(entry), ends_at: entry.ends_at() }
    was = state.listings.get(entry.id)
    if was is some(row) and row.seller != seller { panic("an id is one seller's") }
    if was != some(listing) { state.listings.put(entry.id, listing) }
  }

  state.ledgers.put(seller, Private(seller, ledger))
}

// The seller's ledger is this one, and nobody else's ledger or listings have changed.
pub spec fn saves_only(after: State, before: State, account: Account, ledger: Ledger) -> Bool {
  after.ledgers.differs_only_at(before.ledgers, account.seller())
    and after.ledgers.row(account.seller()) is some(stored)
    and stored.owner == account.seller()
    and account.ledger(after) == ledger
    and spares_others(after, before, account.seller())
}

// The same of whichever ledger the seller now has.
pub spec fn saves_a_ledger(after: State, before: State, account: Account) -> Bool {
  after.ledgers.differs_only_at(before.ledgers, account.seller())
    and account.stored_ledger(after) is not none
    and spares_others(after, before, account.seller())
}

spec fn spares_others(after: State, before: State, seller: Str) -> Bool {
  every id: Text {
    (was, now) = (before.listings.row(id), after.listings.row(id))
    was == now
      or ((was is none or was?.seller == seller) and (now is none or now?.seller == seller))
  }
}

data PublicAd { id: Text, ad: Ad, top_at: Moment }
data PublicAds { ads: List<PublicAd>, next: Text? }
PublicAds is Json { writes_null = true }

fn list(_: Anyone, request: Request, category: Category, paging: Paging) -> PublicAds {
  now = Clock.now()
  database.read(request, state => {
    // A listing's row outlives its end, until its seller's next change. A running one's place may
    // be up to a week older than its slot.
    rows = state.listings.all_by(it => it.place).under(category.name)
    running = rows.after((category.name, now - term - waiting_period)).reversed()
    page = running.page(paging.from, paging.limit, (id, listing) => {
      if now >= listing.ends_at { return none }
      PublicAd { id, ad: listing.ad, top_at: listing.top_at }
    })

    PublicAds { ads: page.items, next: page.next }
  })
}
