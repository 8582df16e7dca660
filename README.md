# Free Listing Limits

This is an HTTP service for a classifieds site that gives each seller three free ads in each
category, and lets an ad move to the top of its list once a week. Some sellers get around that by
posting an ad again in other words, or by putting several items in one ad. The service recognizes
both, by comparing each new ad with the seller's recent ones. Moderators see the matching phrases
and can overrule it, and a seller can appeal for that.

## Running it

    stet build
    ADMIN_NAME=admin ADMIN_PASSWORD='a long admin password' tmp/main

It listens on `HOST` and `PORT` (127.0.0.1:8080), and keeps its data in the folder `DATA` (data/).
In another shell, have a seller post a bike twice, and the admin rule that they're two bikes:

    url=http://127.0.0.1:8080
    field() { python3 -c "import json, sys; print(json.load(sys.stdin)['$1'])"; }
    get() { curl -s "$url$2" -H "Authorization: Bearer $1"; }
    post() { curl -s "$url$2" -H "Authorization: Bearer $1" --json "$3"; }

    ann=$(curl -s $url/join --json '{"name": "ann", "password": "a long password"}' | field token)
    admin=$(curl -s $url/login --json '{"name": "admin", "password": "a long admin password"}' | field token)

    first=$(post $ann /ads '{"category": "sports", "title": "Red mountain bike",
      "description": "Trek, 21 gears", "price_cents": 12000, "location": "Leeds"}' | field id)
    second=$(post $ann /ads '{"category": "sports", "title": "Mountain bicycle, red",
      "description": "21 gears. Trek!", "price_cents": 11000, "location": "Leeds"}' | field id)

    get $ann /ads/$second | field verdict
    get $admin /moderation/ads/$second | field findings
    post $admin /moderation/ads/$second/rulings '{"decision": "different", "other": "'$first'"}' | field slots_restored
    curl -s $url/categories/sports/ads

That prints `edit`, since the second ad was taken for a rewording and replaced the first. Next come
the score and the matching phrases. The ruling then prints -1, because it uses up another of the
seller's free ads, and the list has both bikes.

## How it works

An ad offers one or more *items* for sale. A seller has three *slots* in each category, and each item
takes one for 30 days from when it's first posted, even if its ad is deleted. The item is *running*
for those days, and an ad runs until the first of its items ends. Each submission is compared with
the seller's running ads, by wording, price and location, and gets a verdict:

| Verdict | It | Slots | Waiting period |
|-|-|-|-|
| `new` | matches nothing | one | a week from now, or the rest of the week of an ended ad that it would have repeated |
| `edit` | matches a listed ad, and replaces it | none | the original's |
| `repost` | matches an ad that's off the list | none | the original's |
| `bundle` | prices several items, or joins several earlier ads | one for each item that has none | the longest of its items' |

An ad is *held back*, and isn't listed, if it needs more slots than are free, or if its items would
have their slots in more than one category.

- An ad is a *copy* of a running one if its title, description and location have the same letters,
  digits and currency signs, whatever its price and category. Accents and other symbols are ignored.
  A copy is never new.
- A *ruling* is a moderator's decision that two ads offer the `same` item or `different` ones, or else
  it's a *count*, which says how many items one ad has.
- Two ads are *versions* if they offer just the same items, leaving counts aside, as an ad and its
  edit do. An ad that was held back is nobody's version.
- A *correction* is a seller's change of an ad's category.

The main rules follow the routes, and NOTES.md has the finer ones.

## Routes

| Who | Route | What it does |
|-|-|-|
| Anyone | `POST /join`, `POST /login` | Takes a `name` and a `password`, and returns a bearer `token` |
| | `GET /categories/:category/ads` | The public list, from the top down |
| | `GET /healthz` | Says that the server is up |
| Seller | `POST /ads` | Submits an ad, or an edit of one: 201, or 202 if it's held back as `over_limit` or `mixed_categories` |
| | `GET /ads`, `GET /ads/:id` | Their ads, each with its `verdict`, `status` and `next_move_at` |
| | `DELETE /ads/:id` | Takes an ad off the list |
| | `POST /ads/:id/top` | Moves an ad to the top, or gets 409 `too_soon` |
| | `PUT /ads/:id/category` | Takes a `category`, moves the ad and its slots there, and returns the ad |
| | `GET /allowance` | The slots in use in each category, and when they end |
| | `POST /ads/:id/appeals` | Takes `asks`, which is a ruling, and a `reason` of up to 500 characters |
| | `GET /appeals`, `DELETE /appeals/:id` | Lists their appeals, latest first, or withdraws an open one |
| | `POST /logout`, `DELETE /me` | Ends the session, or the account with its ads and appeals |
| Moderator | `GET /moderation/ads?verdict=` | Everyone's submissions, latest first, by their first verdict |
| | `GET /moderation/ads/:id` | One ad, with its matching phrases, scores and rulings |
| | `POST /moderation/ads/:id/rulings` | Overrules a verdict, and returns `slots_restored` |
| | `GET /moderation/sellers/:seller/ads`, `…/allowance` | What that seller sees |
| | `GET /moderation/appeals` | Everyone's open appeals, oldest first |
| | `GET /moderation/appeals/:id` | Any appeal, with its ads as `wording` and `other_wording` |
| | `POST /moderation/appeals/:id/answer` | Takes `grant`, true or false, and an optional `note` of up to 500 characters |
| Admin | `PUT` or `DELETE /moderators/:name` | Appoints or dismisses a moderator |

The categories are clothing, electronics, furniture, garden, hobbies, property, services, sports,
vehicles and other. A list takes `limit` (up to 200) and `from`, which is the last page's `next`.
An error is `{"error": code, "message": text}`. A ruling is one of these:

- `{"decision": "same", "other": ID}`: the two ads offer the same item. For a bundle, add `item`
  or `other_item`, which count from 0.
- `{"decision": "different", "other": ID}`: they have nothing in common.
- `{"decision": "items", "count": N}`: the ad offers that many items, from 1 to 12.

## The main rules

### Telling two items apart
While an earlier single item is on the list, in any version, a single-item submission doesn't repeat
it if **each of the two titles has a word that the other ad has nowhere** in its title or
description. So "Oak dining chairs" is new beside "Oak dining table", and "Large oak dining table" is
an edit.

- Filler words and prices don't count, and endings, synonyms and spacing are allowed for. A word of
  five or more letters is also found with one character added, dropped or changed, or two neighbors
  swapped.
- The submission may still match another ad. If none does, moderators see the closest with its
  phrases, and `is_match` is false however high its score.
- Copies and rulings come first. An item that's off the list, and the items of a bundle, are matched
  by their scores alone.
- **An ad that's counted as one item has more protection, and so do its edits.** While it's listed, a
  submission that the titles tell from it doesn't repeat it, even one with several prices, and even
  by way of another version. So a real bundle that has only part of that ad's title may pay for the
  item again. Two ads that are both still bundles are left to their scores.

Its limits: swapping a title word while the ad is listed costs a slot, until a moderator rules the
two `same`. And a word can be found by chance, as "table" is in "cable", or "mens coat" in "womens
coat". Those ads are left to their scores.

### When prices make a bundle
Prices make a bundle only if **two or more are of one kind, and each has a name of its own**.

- A price followed by "per", "a", "an" or "/", and then hour, day, night, week, month or year, is a
  rate. Each period is a kind, and all other prices are one more kind.
- A price in the description that has only the title to name it has no name of its own. So "Sofa":
  "£200, or £220 delivered" is one item.
- An item that's added by "also" makes a bundle. Remarks such as "paid $400" or "delivery $10" don't
  count.
- Once an ad is a bundle, its other prices count as items too, so "Bike": "£120. Helmet £20. Lock
  £10." has three.

Its limits: two named prices that aren't for sale still look like a bundle, as in "New clutch £450,
new tyres £200". And "Bike": "Only $120. Helmet $20" is one item. A moderator can rule otherwise on
either.

### Which words name a bundle's item
A bundle's items are matched by their names, and a name is usually the words before a price on its
line. But where a line prices several items, **each begins with the sentence that has its price**,
as if that began a line. So "Desk £40. Solid oak. Lamp £10. Brass." has a "Desk" and a "Lamp". A
sentence ends at any of . ! ? ; | • 。 and one that names nothing, like "Only £10", is named by all the
words since the last price.

Its limit: "Desk. Solid oak, £40. Lamp. Brass, £10." has a "Solid oak" and a "Brass". And in "Desk
£40, solid oak, lamp £10" the second is a "solid oak, lamp". Such an item may not be recognized in
other words, until a moderator rules the two `same`.

### Which items a count keeps
A count says how many items an ad has, and not which. So with a count of 2 or more, **each priced item
that's posted alone has one of the ad's slots to itself**, before the ruling or after it. They get them
in the order that they were first posted, and keep them through edits and deletions.

Its limit: if more are posted alone than the count allows, the later ones share a slot with an earlier
one, and take it down. A higher count parts them.

### Which match a ruling undoes
When two ads are ruled `different`, and only other versions join them, **the match with the lowest
score on the way from one to the other is undone**, and the latest on a tie. In a bundle, only the
items that the two ads share are scored and parted, and one ad has to be on the way of each. A copy
is never undone, nor is a match that a ruling of `same` depends on, and the ruling is refused if
there's no other. It holds for the pair that the moderator named, and the reply shows the later one.

Its limit: that's a guess. If a true rewording scored lower than the wrong match, it's the one that's
parted, so one item is listed twice and the other stays down. A moderator can mend that by ruling the
misjudged ad `different` from the one that it repeats, and then the wrongly parted pair `same`. An
edit that adds or drops an item isn't a version, so there the moderator has to name the misjudged ad.

### Correcting a category
A seller can move a listed ad to another category, in the first 24 hours of its 30 days. Its slots go
with it, and so do its later edits and reposts. It keeps its id, wording, verdict, times, rulings and
appeals, and it isn't a submission.

It's refused as `not_listed`, and then `too_late`. Asking for the category that it's in then changes
nothing. Last, it's refused as `over_limit` if the new category hasn't room for all of its slots.

Rulings keep to it:
- A count leaves an ad on its list, and charges any added items there, whether or not it was corrected.
- `different` leaves a correction with the ad that it was made on. The wrongly replaced ad goes back,
  with its slot, to where it was when it was replaced.
- After `same`, the latest correction of either ad stands, if it was made in the earlier one's 24
  hours. Otherwise both are in the earlier ad's category.

### Appeals
A seller appeals one of their ads by asking for a ruling, with a reason. The appeal is `open` until
it's `granted`, `rejected` or `withdrawn`, or has `expired` because its ad is 30 days old.

- Its *question* is the ad's count, or its pair of ads in either order, and copies count as one ad.
  It's refused as `too_old`, then `already_appealed` if that question has an open, granted or rejected
  appeal, and then `too_many_appeals` after ten in 30 days.
- Granting makes the ruling. If that's refused, the appeal stays open. A direct ruling on the question
  grants the appeal if it's what was asked, and otherwise rejects it.
- Moderators see `would_restore`, which a grant would give back, and `would_exceed`, whether the seller
  would then be over a category's limit. Both are null if a grant would be refused.
- The seller sees the `note`, `answered_at` and `slots_restored`, but not who answered.
- **Granting an appeal on a held-back ad sends that ad again,** in the same change, and `resent` is its
  new id. It's judged afresh. It isn't sent if it would repeat an ad that the seller sent after it, or
  if their 200 submissions are used up.

## Known faults

Each of these is wrong today. The ads are one seller's, in one location, and at £100 unless a price is
given.

- **Adding prices to a counted list charges for its items again.** "Toys": "Lego castle, jigsaw puzzle
  and rag doll.", at £12, is counted as 3. "Toys": "Lego castle £5, jigsaw puzzle £3 and rag doll £4."
  then needs three more slots.
- **A hyphen or a space can skip an ended ad's week.** "Xbox" moves to the top on day 29, and "Desk" is
  posted. 25 hours later, "X-box" is on top at once.
- **`different` can free the wrong ad from an ended ad's week.** "Mens winter coat" moves to the top on
  day 29. 25 hours later, "Womens winter coat" and then "Mens winter coat" are posted, and ruled
  `different`. The men's coat is on top, and the women's waits out the week.
- **An appeal on a held-back ad can't be granted once a copy is listed.** "Ford Focus": "New clutch
  £450, new tyres £200.", at £1,500, is held back, appealed for a count of 1, and then listed in another
  category. The grant gets `contradicts_ruling`. Ruling on the copy works, and grants the appeal.
- **A remark about delivery hides a bundle whose prices are in brackets.** "Toys": "Lego (£5), puzzle
  (£3). Delivery £2.", at £8, takes one slot.
- **Some different items are copies, so no ruling parts them.** "Samsung Galaxy S21+" is a copy of
  "Samsung Galaxy S21". So are words that differ only in their marks, such as the Thai "เสื่อ" (mat) and
  "เสื้อ" (shirt).
- **Over 180 versions of a full-size bundle can get a 500,** if it's written in characters like "㌃"
  that stand for three letters. The request runs out of memory, and nothing is lost.
- **`same` on the second item of an ended ad doesn't bind a running one-item ad with that wording.**
  "Girls winter coat" is deleted, and on day 20 its repost "Boys winter coat" is counted as 2 and then
  as 1. On day 31 the boys' coat is posted again, and the ended one's `item` 1 is ruled the `same` as
  the girls'. The girls' coat still takes a slot of its own when it's posted again.

## Limits

Beside the limits of each rule above, these can hurt a seller:
- Titles don't protect an item that's been in a bundle, until it's counted as one. After "Bike £120,
  helmet £20" and then "Trek bike", "Kids bike" takes the Trek down.
- Nor do they protect it against a bundle. "Table £150, wardrobe £100" takes down "Oak table". If that
  match is in another category, the bundle is held back as `mixed_categories`.
- Some different items are taken for edits, such as "Audi Q3" after "Audi A3", or "Girls coat age 10"
  after "Girls coat age 1". "Dog bed" replaces both "Dog" and "Bed".
- Some single items take two slots, such as "Great sofa, £200. Cash on collection, no offers below £180."
- A grant can put a sold item back on the list, by sending a held-back rewording of a deleted ad.

These let a seller dodge the allowance:
- Some bundles take one slot: "Lego £5 new, puzzle £3 new", prices like "50p" or "50元", and a list with
  no prices.
- So does a bundle that's a copy of an ad that was read as one item. That ad may be "Lego £.5, puzzle
  £.3", or a list like "Lego: 5" at a price that isn't in it.
- A repost is new if its vowels are swapped for Cyrillic ones that look the same.
- A correction frees a slot in the old category for good, even if the ad is then deleted. Only the
  room in the other categories limits that.
- Each account is its own seller. Deleting one and joining again, even by the same name, gives a fresh
  allowance and drops its rulings.

These matter to whoever runs the site:
- A moderator can see the scores and phrases of their own ads.
- The only admin can delete their account, and anyone can then join by that name. That member has no
  rights, but nobody can appoint moderators until the server is restarted with another `ADMIN_NAME`.
- A build from before ads kept a record of their corrections may refuse data that this one has saved.

## What's proved, and what isn't

The proofs cover calls that finish without a panic, and take the store library's word for what it
does. Those marked * also assume that a seller's *ledger*, which has their ads and rulings, is
consistent (src/soundness.stet). A new one is, and each change is proved to keep it so if no id is
used twice and the clock isn't set back. Nothing checks that of a ledger as it's read from the disk.

A *thing* is one item as the service knows it, however many ads have offered it, and the proofs are
about those. Whether they're the seller's real items is only tested, and the known faults and limits
above have cases where they aren't.

### Proved

**Slots**
- No submission takes a seller past three slots in a category. One is held back just if it would, or
  if its items have their slots in several categories and no running ad offers them all. A bundle that a
  correction has split counts for that only while it's listed.
- A submission that isn't held back goes on the list where all its items have their slots, or else on
  that of a running ad that offers them all.
- The slots in use in a category are as many as the running things that the seller's ads offer there,
  each counted once.*
- A submission adds to that number what its `slots` says, or nothing if it's held back. So an
  edit or a repost leaves it as it was. Deleting an ad frees no slot.
- A copy of a running ad is never new, and takes no slot.
- An edit or a repost that's no copy, and has no ruling on its wording, shares the slot of the very
  item that it was matched with. It may get another of that bundle's slots only if both are in an ad
  that's been left with fewer items than it was judged to have, as by a lower count.
- A bundle that has ended or was held back is still a bundle when it's sent again. If it takes a
  slot, it shares each one that its items still have. This leaves out a wording with a ruling on it,
  and the slot of a counted ad that the titles protect from it.*
- When `board.save` stores a ledger, as today's routes all do, the seller's rows on the public list
  become just the ads that the ledger has listed.

**Waiting periods**
- A seller can move an ad to the top only if each thing in it has waited out its first week, and a week
  since any ad that offers it last moved. `next_move_at` is exactly when that is. A thing's first week
  begins when it's new, unless it keeps an ended ad's. Which things do is only tested.
- An edit or a repost of a single ad has that ad's `next_move_at`, and so does a bundle that's posted
  again whole. That they keep its place on the list too is only tested.
- A submission changes no earlier ad's `next_move_at`. If it keeps an ended ad's week, that's for its
  own new items alone.

**Correcting a category**
- It changes no ad's `posted_at`, `top_at`, `next_move_at`, `ends_at` or `status`.*
- Afterward the ad is listed under the category that was asked for. If that's another one, all of its
  things are there too. The seller uses as many slots in all as before.
- It takes nobody past three slots in a category, and is refused as `over_limit` only if it would.*
- It's `not_listed`, `too_late` or does nothing just as described above. A refusal changes nothing.

**What a ruling gives back**
- `slots_restored` is exactly what the seller's use falls by, in all categories together, before any
  held-back ad is sent again. A refused ruling changes nothing.
- A count changes the slots of none but the ad and those that were found to be its versions. Any
  other ruling changes those of one ad alone, and gives back 0 if that one was held back.
- `same` gives back one slot, or none if the items were one thing already.
- `different` charges one slot for each thing shared by the two ads that it parts. But an ad that's a
  bundle neither by its prices nor by a count pays for just one, or none if it has a slot already.*
  Choosing those two is only tested, and so is looking up whether an ad had such prices.
- For an ad that has no other version, a lower count of `items` gives back a slot for each thing too
  many, up to all that the ad took. A higher one charges a slot for each thing added. If an earlier
  count folded away an item that was a repeat, it's only proved to charge no more than that.*
- For an ad that has other versions, a count gives back just what they took between them, less what
  they take afterward. And then:*
  - The ad has that many things, and a version with a count of its own has as many as before. After a
    lower count, any other version has no more than the count, and loses no more than it has to. After
    a higher one, it loses none, and gains none past the count.
  - Between them they take one slot for each thing in the version with the most. That counts only
    running things that began with one of the versions, since any other has its slot elsewhere.

  That stops in three places. If a version's wording has been ruled `different` from any ad, it's only
  proved that they take no fewer slots than that. The number of things in a copy, or in a version
  that's over 30 days old, isn't covered. And finding which ads are versions is only tested.

That's all about how many slots. Which item gets which of a counted ad's slots is only tested. So is
which category a ruling leaves a slot in, except that one on a pair changes the use of the misjudged
ad's category alone, if no correction or count has moved or added any of the seller's items.

**That a ruling holds**
- It's never dropped from its ledger, and is overturned only by a ruling on the same pair, or by
  another count of the same ad.
- A copy of a running ad offers just what that ad does. Any other ad repeats nothing of an ad that its
  wording was ruled `different` from, and offers as many things as its ruled count.
- It also offers a running item that it was ruled the `same` as, even if that item's bundle has ended.
  This leaves out a clash with a `different`, with a later `same` on that item, or with a count
  that's less than its number of `same` rulings. Rule 6 in NOTES.md gives the order in a clash. It also
  leaves out an item that the latest posting of that bundle no longer has, as in the last known fault.

**Titles**
- A submission doesn't take down a listed item if the titles tell it from every ad that has offered
  that item, and none of those ads is a bundle.
- A submission is never new if it scores as a match for a running ad that's off the list, whatever the
  titles, as long as that ad was shortlisted for comparison.

Both leave out a submission that's a copy, has a ruling on its wording, or is judged a bundle. They
also leave out one whose prices read as a bundle, even if its verdict is `edit`.

**Appeals**
- Only its seller opens or withdraws an appeal, and only a moderator who isn't its seller answers it.
  Any of those needs it to be open, so it's answered once at most, and it's never otherwise edited.
  This is checked on every change too.
- Given the seller's earlier appeals, a new one gets just the refusal that's described above, if any.
- Opening, withdrawing or rejecting an appeal changes no ad, slot, listing or waiting period. A direct
  ruling that rejects one still has its own effect.
- A grant saves its ruling and its answer together, with that ruling's `slots_restored`.
- A grant posts one ad at most: the appealed one, if it was held back, with the same wording, price
  and category. It takes no slot past the limit, and isn't sent once the 200 are used up. It shares no
  item with a later ad that wasn't held back. That it's sent whenever it may be is only tested.

**Who may change and see what**
- No route lets anyone but its seller add or remove a submission, or edits one. The exception is a
  grant that posts an ad, which also deletes the records that are 90 days old. Only the seller or a
  moderator changes a listing. A seller's own change keeps within the limit, and leaves the rulings
  alone unless it deletes the whole ledger, as leaving does. A moderator's adds one ruling in their
  own name to someone else's ledger, and posts only by a grant. It doesn't delete an ad, move it to
  the top or correct its category as its seller would. But the ruling itself, even a count, can change
  which ads are listed, their places and which list they're on. These are checked on every change too.
- The stored scores and phrases, and other sellers' submissions, ledgers and appeals, make no difference
  to the reply or refusal that a seller gets from the `/ads`, `/allowance` and `/appeals` routes
  (src/privacy.stet). That stops at the handlers in src/selling.stet, which have to pass the real
  caller. It leaves out timing, which ids and cursor the store picks for a page, and which it finds as
  the seller's earlier appeals. A verdict does of course depend on the submission's own score.
- Every route in src/moderation.stet is for moderators. Outside src/state.stet, code can't read an
  ad's stored scores and phrases without a moderator's request, or it won't compile.

### Checked at run time
A ruling is refused unless the running ads then agree with it, and with each other ruling that they
agreed with before. It's proved that no ruling skips that check. It looks at the first running copy
of each ad. An ad that's the `same` as an item of a counted bundle may have any of that one's slots.

### Only tested
None of these is proved, and the known faults above are exceptions to them.

- **Wording.** The tests have examples of which ads are alike, which titles tell two apart, which
  prices make a bundle, and which part of a bundle repeats which item. A look-alike isn't taken for a
  bundle of the listed ads that it mentions. A bundle in one paragraph gets the answers that it gets
  in lines. For every assigned character, other capitals, spacing or punctuation still make a copy.
- **Counts.** The titles protect an ad that's counted as one item from a submission with prices, and
  by way of a version that's a bundle. A counted ad's items each have a slot when they're posted
  alone, as far as the count goes, even with some of its other prices. A count that replaces a wrong
  one costs what it would have cost at first.
- **The shortlist.** The closest ads are picked out before a submission is saved. That gives the
  verdict that comparing every ad would, even if another ad arrives, is deleted or ends meanwhile, or
  it's sent in one change with a ruling.
- **Rulings.** A fair ruling is accepted, all the copies of its ads follow it, and it puts waiting
  periods and the list as a right verdict would have. An ad's versions are found, and share their
  slots when they're posted again. `different` undoes the weakest match, between bundles too. It's
  refused if it would leave two ended ads joined, or revive an ad against its count.
- **Appeals.** The queue has just the open appeals, in order, with the right `would_restore` and
  `would_exceed`. A grant makes the ruling that was asked for, and a direct ruling grants just that.
  An appeal is deleted with its account or its ad's record.
- **Ended ads.** An ad that's posted again after its end waits out its week, and `different` lifts that.
- **Categories.** Posting and correcting never put more than three of a seller's items on one list. A
  corrected ad keeps its verdict, its appeals and the ends of its slots, and is on one public list.
  Its edits and reposts go to its new category, and no other listed ad moves. A count leaves an ad and
  its added slots on its list. A ruling on two single ads leaves their corrections as a right verdict
  would have.
- **The list.** A thing is listed in one ad at a time, and the public list has the right order,
  contents and end dates.
- **Old data.** Upgrading a ledger from before ads had versions changes none of its ads or rulings.
- **The whole server.** It shows nobody another seller's unlisted ads or rulings, which is tested by
  running it with and without them. It's also tested under crashes and simultaneous requests.
- **Speed.** slow/ has a script for 200 versions of a full-size bundle, where a submission, or a grant
  that sends one, takes about a second. It can take twice that while ended ads' weeks run.
