# Free Listing Limits

An HTTP service that meters free classified ads. A seller has three slots in each category, each
for 30 days, and an ad can move to the top of its list once a week. Every submission is compared
with the seller's recent ads, by wording, price and location, and gets a verdict:

| Verdict | It | Slots | Waiting period |
|-|-|-|-|
| `new` | matches nothing | one | a week from now |
| `edit` | matches a listed ad, and replaces it | none | the original's |
| `repost` | matches an ad that's off the list | none | the original's |
| `bundle` | prices several items, or joins several earlier ads | one for each item that has none | the longest of its items' |

Moderators see the matching phrases, and can overrule a verdict. NOTES.md has the finer rules.

### Telling two items apart
While an earlier single item is on the list, in any version, a single-item submission doesn't repeat
it if **each of the two titles has a word that the other ad has nowhere** in its title or
description. So "Oak dining chairs" is new beside "Oak dining table", and "Large oak dining table" is
an edit.

- Filler words and prices don't count, and endings, synonyms and spacing are allowed for. A word of
  five or more letters is also found with one character added, dropped or changed, or two neighbors
  swapped.
- The submission may still match another ad. If none does, moderators see the closest with its
  phrases, and `is_match` is false however high its score.
- Copies and rulings come first. An item that's off the list, and the items of a bundle, are matched
  by their scores alone.

Its limits: swapping a title word while the ad is listed costs a slot, until a moderator rules the
two `same`. And a word can be found by chance, as "table" is in "cable", or "mens coat" in "womens
coat". Those ads are left to their scores.

### When prices make a bundle
Prices make a bundle only if **two or more are of one kind, and each has a name of its own**.

- A price followed by "per", "a", "an" or "/", and then hour, day, night, week, month or year, is a
  rate. Each period is a kind, and all other prices are one more kind.
- A price in the description that has only the title to name it has no name of its own. So "Sofa":
  "£200, or £220 delivered" is one item.
- An item that's added by "also" makes a bundle. Remarks such as "paid $400" or "delivery $10" don't
  count.
- Once an ad is a bundle, its other prices count as items too, so "Bike": "£120. Helmet £20. Lock
  £10." has three.

Its limits: two named prices that aren't for sale still look like a bundle, as in "New clutch £450,
new tyres £200". And "Bike": "Only $120. Helmet $20" is one item. A moderator can rule otherwise on
either.

## Running it

    stet build
    ADMIN_NAME=admin ADMIN_PASSWORD='a long admin password' tmp/main

It listens on `HOST` and `PORT` (127.0.0.1:8080), and keeps its data in the folder `DATA` (data/).
In another shell:

    url=http://127.0.0.1:8080
    field() { python3 -c "import json, sys; print(json.load(sys.stdin)['$1'])"; }
    send() { curl -s "$url$2" -H "Authorization: Bearer $1" ${3:+--json "$3"}; }

    ann=$(curl -s $url/join --json '{"name": "ann", "password": "a long password"}' | field token)
    admin=$(curl -s $url/login --json '{"name": "admin", "password": "a long admin password"}' | field token)

    first=$(send $ann /ads '{"category": "sports", "title": "Red mountain bike",
      "description": "Trek, 21 gears", "price_cents": 12000, "location": "Leeds"}' | field id)
    second=$(send $ann /ads '{"category": "sports", "title": "Mountain bicycle, red",
      "description": "21 gears. Trek!", "price_cents": 11000, "location": "Leeds"}' | field id)

    send $admin /moderation/ads/$second     # an edit, with its matching phrases
    send $admin /moderation/ads/$second/rulings '{"decision": "different", "other": "'$first'"}'
    curl -s $url/categories/sports/ads      # now both are listed

## Routes

| Who | Route | What it does |
|-|-|-|
| Anyone | `POST /join`, `POST /login` | Takes a `name` and a `password`, and returns a bearer `token` |
| | `GET /categories/:category/ads` | The public list, from the top down |
| | `GET /healthz` | Says that the server is up |
| Seller | `POST /ads` | Submits an ad, or an edit of one: 201, or 202 if it's over the limit and so not listed |
| | `GET /ads`, `GET /ads/:id` | Their ads, each with its `verdict`, `status` and `next_move_at` |
| | `DELETE /ads/:id` | Takes an ad off the list |
| | `POST /ads/:id/top` | Moves an ad to the top, or gets 409 `too_soon` |
| | `GET /allowance` | The slots in use in each category, and when they end |
| | `POST /logout`, `DELETE /me` | Ends the session, or the account and its ads |
| Moderator | `GET /moderation/ads?verdict=` | Everyone's submissions, latest first, by their first verdict |
| | `GET /moderation/ads/:id` | One ad, with its matching phrases, scores and rulings |
| | `POST /moderation/ads/:id/rulings` | Overrules a verdict, and returns `slots_restored` |
| | `GET /moderation/sellers/:seller/ads`, `…/allowance` | What that seller sees |
| Admin | `PUT` or `DELETE /moderators/:name` | Appoints or dismisses a moderator |

The categories are clothing, electronics, furniture, garden, hobbies, property, services, sports,
vehicles and other. A list takes `limit` (up to 200) and `from`, which is the last page's `next`.
An error is `{"error": code, "message": text}`. A ruling is one of these:

- `{"decision": "same", "other": ID}`: the two ads offer the same thing. For a bundle, add `item`
  or `other_item`, which count from 0.
- `{"decision": "different", "other": ID}`: they have nothing in common.
- `{"decision": "items", "count": N}`: the ad offers that many things, from 1 to 12.

## What's proved, and what isn't

Proved, of the ledger that keeps a seller's allowance:
- No submission takes a seller past three slots in a category, and one is held back only if it would.
- An ad with the same fingerprint as a running one is never new, and takes no slot. That capitals,
  spacing and punctuation don't change a fingerprint is only tested, for every assigned character.
- An edit or a repost leaves the slots in use as they were. What it offers is something that an
  earlier ad offered, so it has that ad's waiting period.
- An ad moves to the top only if each thing in it has waited a week since it was new, and since any
  ad that offers it last moved.
- Deleting an ad frees no slot.
- A ruling changes the slots of one ad alone, and `slots_restored` is exactly what the seller's use
  falls by. A ruling of `same` gives back exactly one slot, or none if the items were one thing
  already or the ad was over the limit. A refused ruling changes nothing.

Checked on every change: only a seller changes their own ads, and stays within the limit; only a
moderator rules, and not on their own ads; and a ruling takes effect without undoing another.

Only tested: the count of slots in use, which the proofs rely on; which ads are alike and which are bundles, since that's a judgment of wording; that
`different` and `items` charge the right amount; that a ruling puts waiting periods and the list as
a right verdict would have; that rulings hold for later submissions; the public list; who may see
what; and crashes and simultaneous requests. slow/ has a script for the costliest history that the
limits allow, where a submission takes about a second.
