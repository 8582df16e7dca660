# Notes

## Rules that must always hold
README.md explains the terms. Its known faults and limits say where today's program falls short.

1. Nobody gets more than three slots in a category, or three items on its list, unless a ruling puts
   them over. The exception is the seller of a saved bundle, or one that a ruling has mixed, whose
   items have their slots in several categories. They may fill its list's free slots, so that list can
   have more until the bundle ends.
2. Changing only capitals, spacing or punctuation never makes my ad new.
3. An edit or a repost doesn't use a second slot, and keeps the original's waiting period. If I delete
   an ad and post it reworded, a swapped title word doesn't stop it being a repost.
4. Nothing moves to the top more than once a week, whichever ad it's in.
5. A ruling gives me back exactly what was wrongly taken, and only once. However many versions of my
   ads are ruled on, bundles included, I pay for each item once.
6. A ruling holds for that pair of ads, until a moderator rules on the same pair again. It binds no
   third ad, so a later ad may not be able to follow all of its rulings. In such a clash, `different`
   and a count always hold, and `same` gives way to them and to a later `same`.
7. Only I can post, delete, move or correct my ads, and only a moderator can rule on them. The one
   exception is that granting my appeal on a held-back ad sends just that ad again, and only as I could
   have myself.
8. If the titles tell my new item from a listed one, posting it doesn't take the listed one down. If
   that's counted as one item, the same goes for a new bundle. Rules 2 and 6 come first: a copy of an
   earlier version replaces it, as does an ad that's ruled the `same`.
9. No reply to me has scores or phrases, or anything of another seller's that isn't on the list.
10. My appeal is in the queue just while it's open, and is answered once at most. Unless it's granted,
    it changes no slot, listing or waiting period.
11. My ad is on one list at a time, and correcting its category changes none of its times.
12. A ruling doesn't undo a correction that I was entitled to make, or apply it to another item.

## Other rules that a user would notice

### Matching
- An ad that's no copy is scored against each of the seller's running ads, deleted or not, in every
  category. The score is the percentage of shared wording, of which the titles are half. A close price
  adds up to 10 and a distant one takes 15, the same location adds 5 and another takes 10, and different
  numbers in the titles ("iPhone 12", "iPhone 13") take 35. The best score of 65 or more wins, and then
  the latest ad.
- Each version of a listed item is compared by itself. So unless the item is counted as one, a
  submission repeats it if it matches any version that the titles don't tell it from.
- An edit that adds a price to a counted ad has one more item, so it's a bundle until it's counted too.
- In telling titles apart, a number that isn't a price is a word, and is never taken for a typo.
- Filler words, synonyms and price talk are English. Other languages are compared word for word.
- In telling whether prices make a bundle, a price's name is the words since the price before it, or
  those after it on a line like "$40 desk, $10 lamp". The words of a rate aren't a name, and "$40. A
  year old" isn't a rate.
- A saved bundle's items are matched by the names that they'd be given today (README.md), though
  moderators see the `parts` that were saved.
- A price that's in both the title and the description is read where the description has it, unless
  the title is a bundle by itself.
- Lines that end in a number with no currency ("Desk: 40") are prices too, if the ad's price is one
  of them or their total. Remarks, phone numbers that begin with 0, and common details such as
  "Width 60" or "Bedrooms: 2" aren't.
- A single item with several prices is also matched by the name of each, once it's off the list.
- A bundle counts as 12 items at most.
- "Also" reaches into the next sentence, so "Also a helmet. Barely used. £20" adds an item.
- One item that matches a whole bundle counts as all its items, unless a moderator rules otherwise.
- An ad that was saved as a bundle stays one, even if its prices no longer make one. So does the same
  wording while that ad is kept. A count of 1 frees it, and so does rewording it once it has ended or
  if it was held back.
- A list of items with no prices is a bundle only if they're the seller's earlier ads. Otherwise it
  looks like a list of features, and is left to a moderator. An ad doesn't join two earlier ones
  that match each other, if the titles tell it from either. Nor does it join a listed item that the
  titles tell it from, if its title has a word that none of the joined ads has.
- A wording that had several items last time has at least as many when it's sent again, and isn't
  charged for those that still have a slot, unless rule 8 now keeps it from a counted one.
- Sellers see which ads theirs repeats.

### The list
- An edit or a repost gets a new id, and keeps the original's place, end and category.
- An item is on the list in one ad at a time. So posting one item of a bundle alone replaces the bundle,
  and the other items can be posted again for nothing.
- A bundle has the place of its oldest item.
- The weekly move is for each ad, and being posted as new counts as a move. Only a listed ad can be
  moved or deleted.
- If a submission would have repeated an ad but for its having ended, and that ad's week is still
  running, it keeps that ad's `top_at` and `next_move_at`. It's still `new`, and takes a slot for a
  fresh 30 days. The same goes for each item of a bundle. One item that matches a whole bundle keeps
  the latest week in it.
- Moderators see that match. A ruling of `different` on any version of each of the two lifts the wait.
- A bundle that's both mixed and over the limit is `mixed_categories`. Its new items count in the
  category that it was sent to.
- A bundle isn't mixed if one running ad, listed or not, already offers all of its items, as a saved
  bundle or a ruling can bring about. The bundle then goes on that ad's list, wherever it was sent.
  A bundle that a correction has split doesn't count, unless a ruling has put it back on the list.
- An ad that's held back takes no slot, replaces nothing, and is never listed later by
  itself. The seller sends it again once a slot is free or a moderator has ruled.

### Correcting a category
- The 24 hours run from the ad's oldest item, as its 30 days do. It may be corrected again in them.
- It moves the slot of each item that the ad offers, and no other. So correcting one item that was
  posted alone *splits* its old bundle, which is `mixed_categories` if it's sent again (rule 1).
- The ad, and each earlier one that offers nothing else, then counts as having been sent to the new
  category. So that's where a later ruling charges them, and what their appeals' wordings show. An ad
  that was held back stays as it was sent, and one that `different` parts from it is as it was before.
- If either ad of a `same` is a bundle, the ruled item's slot follows a correction on the same terms as
  a single ad's, but only if the corrected ad would otherwise leave its list.
- A correction that was saved before they had a record of their own may be undone by `same`, and
  stays with both ads after `different`.
- An ad with slots in several categories is in the one whose list it's on. Correcting it to any
  other brings all of them there.

### Rulings
- A ruling on a pair fixes the later ad, or the one whose match it undoes. A ruling on a copy fixes the
  ad that it copies. The ads that repeat the fixed one follow it.
- `different` is refused if the pair would still share an item, even if they've ended.
- `same` gives a slot back only on the ad that took it, and not on a rewording of that ad.
- A lower count also fixes each version that has more items and no count of its own. A count is
  lower if the ad has more items than that, or had before any count. That doesn't bind the other
  versions' wordings when they're posted again.
- In an ad that was saved before ads had versions, a count that was as high as its number of
  items is taken to have added its last ones.
- Versions share their slots, and between them take as many as the one with the most items would.
  That holds when counted wordings are posted again too. An item's slot runs from the earliest
  version that has it.
- An item that a count added goes with its ad if `different` moves that to another category. `same`
  moves only the item that it names.
- The fixed ad has to be under 30 days old. For `same`, the earlier ad has to have been running
  when the later one was posted.
- `different` charges the slot from when the ad was posted, so `slots_restored` is negative. The ad
  gets the place that it would have had, and an ad that it wrongly replaced is listed again.
- An ad that was a bundle only by what it matched, and not by its prices or a count, pays one slot
  in all for `different`. If it really has more items, that takes a count.
- A lower count drops the items that took a slot first, and a higher one brings back repeats first.
- Only a counted ad's own slots are shared out among its items, and not one that an edit added.
- An edit that leaves out some of a counted bundle's items has a slot for each of the rest, as far as
  the count goes. It leaves alone the slots of items that have been posted by themselves, so its own may
  share one. An ad with several prices that's left with one item is taken to be for the first.
- `same` on an item of a counted bundle gives the ad whichever of its slots that item would get if it
  were posted alone.
- If `same` joins two listed ads, the later stays. If only one was listed, that one stays. An ad
  that was new then shows as a `repost`, either way.
- A ruling applies for good to copies of its two ads. A rewording follows the ad that it's closest to.
- An ad keeps an item that was ruled `same`, even if its wording no longer reads as a bundle.
- A ruling is refused if it would undo one on another pair, or revive an ad whose copy is running
  or that hasn't the count that its wording was ruled to have.
- `different` does revive an ended ad that's since been posted in other words. Both are then listed
  and charged, until a moderator rules them `same`.
- If a ruling shows that a seller owes a slot that they don't have, the ads stay up, and the seller
  is over the limit until enough slots end.

### Appeals
- Ads with a copy's wording count as one in an appeal's question even in different months. `same` on
  any items of a pair is that pair's one question.
- An answered appeal closes its question only until that appeal is deleted.
- An appeal's 30 days are those of the ad that was appealed, even if that's a copy or an edit.
- A direct ruling is what was asked if it has the same decision, count and items, whichever of the
  pair it was sent to. It leaves no note, and if it grants the appeal, it sends a held-back ad again.
- Who answered isn't stored with an appeal. A grant's ruling has that moderator's name.
- `would_restore` and `would_exceed` are in the queue too. They're null for a moderator's own appeal,
  and for one that isn't open. `would_exceed` looks at every category, including one that's over its
  limit already.
- An appeal outlasts the record of its `other` ad. That wording is then null, and a grant gets 404.
- An ad that's sent again goes to the category that it was first sent to, and counts toward the 200.
  A later ad that was held back doesn't stop it, and one that another grant sent does.
- It counts as repeating a later ad if the two would offer any of the same items, whichever version
  it matched. So a bundle isn't sent again if the seller has since edited one of its items.

### Limits
- A title has up to 120 characters, a description 2,000 and a location 80. A price is in cents, of
  one currency for the whole site.
- A seller may send 200 submissions in 30 days, and have 8 requests open at once. Eight of the
  largest take about 1.8 GB between them.
- A submission gets 409 `busy`, and has to be sent again, if it would be judged against more than 30
  ads that it wasn't compared with beforehand, as when that many arrive meanwhile. If a slot ends or
  a moderator rules meanwhile, or the week of an ended ad that it's close to runs out, all of the
  seller's ads count toward that. So they do if a counted item gains or loses rule 8's protection
  from it.
- A grant or a ruling that sends an ad again gets `busy` in the same way, and then changes nothing.
  Its own ruling doesn't count as one that was made meanwhile.
- If another of the seller's ads arrives while a bundle is being compared, the bundle falls back on
  30 other matching ads at most. If an ad is deleted while a submission is being compared, the latest
  30 that match only by their prices' names are looked at.
- A submission is deleted when its seller sends another, or a grant does, 90 days or more later.
