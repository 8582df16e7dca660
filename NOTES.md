# Notes

## Open questions about the spec
- **May a bundle bring items into a category from slots in others?** Today it may. Five cars posted
  under three categories can be joined in one ad under vehicles, which uses one slot there. The
  other way is to charge each item in the category that the bundle is listed in.
- **Should a ruling reach every version of an ad?** Today it corrects only the one that it names. A
  count of 1 on a rewording of a wrong bundle gives back nothing, and a count of 3 on each of two
  versions charges five slots. `different` on a rewording of a wrong edit lists both versions, and
  leaves the replaced ad down. The moderator has to rule on the first version instead.
- **Does the week run on past a slot's end?** Not today. An ad that moved to the top on day 28 is new
  on day 30, and so is on top again. It could instead keep its place until the week is up.
- **Should a ruling revive an ended ad that's since been posted in other words?** Today `different`
  does, so both are listed and charged until a moderator rules them `same`. Only a copy stops it.
  The other way is never to revive an ad.
- **Should one item that matches a whole bundle count as all its items?** Today it does. "Oak dining
  bench" replaces a priced "Oak dining set", and unless a moderator rules, the same words take two
  slots next month. It could count as one, but then a bundle could drop its prices to pay less.
- **Should a title word be found inside a longer one?** Today "Mens winter coat" is an edit of a
  listed "Womens winter coat", and takes it down, since spacing is allowed for. Asking for whole
  words would charge a slot for some edits that run words together.
- **Does "also" reach into the next sentence?** Today it does, so "£300. Also comes with a bag. These
  go for £450 on eBay" is a bundle. If it didn't, "Also a helmet. Barely used. £20" wouldn't be one.
- **How much memory may one seller use?** Eight submissions at once, against 200 of the largest ads,
  take about 1.8 GB between them. Allowing fewer at once would lower that.
- **What if an ad arrives that can't follow all of its rulings?** The spec has a ruling hold for its
  pair, so it doesn't bind a third ad. If A was ruled the same as B and as C, then B and C can still
  be posted as two things once they've all ended, and A can't repeat both. In such a clash,
  `different` and a count of items always hold, and `same` gives way to them and to a later `same`.
  Should a ruling reach through to a third ad, so that there's no clash?
- **How many is "a few", and for how long?** Three slots in each category. A slot lasts 30 days from
  the first posting, and deleting the ad doesn't give it back. The ad runs for those 30 days.
- **What is "recent"?** An ad whose 30 days are still running, deleted or not. After that, the same
  ad is new again, and takes a new slot.
- **Is the weekly move for each seller or each ad?** For each ad, since the spec gives the original
  a waiting period. Being posted as new counts as a move.
- **What happens to a bundle?** It takes a slot for each item that doesn't have one yet.
- **May a moderator call an ad new that differs only in capitals, spacing or punctuation?** No. The
  spec says "never", so that wins over the right to overrule, even for "1.5 kW" and "15 kW".
- **What if a ruling shows that a seller owes a slot that they don't have?** The ruling stands, the
  ads stay up, and the seller is over the limit until enough slots end.
- **Which title counts when a listed item has had several?** Each version is compared by itself, so
  a submission repeats the item if it matches any version that the titles don't tell it from.
- **Is an item single if it's been in a bundle too?** That goes by the ad that it's compared with.
  The titles can tell it from an ad for the item alone, but never from the item's line in a bundle.
- **What about an ad that was saved as a bundle, but whose prices no longer make one?** It stays a
  bundle, and so does the same wording if it's sent again while that ad is kept, since other
  punctuation mustn't make an ad new. A ruling of one item frees it. So does rewording it, once it
  has ended or if it was over the limit.
- **What about one person with several accounts?** Each account is its own seller. Deleting an
  account and joining again, even by the same name, gives a fresh allowance and drops its rulings.

## Rules that must always hold
1. Nobody gets more free ads in a category than the limit, unless a moderator's ruling puts them over.
2. Changing only capitals, spacing or punctuation never makes my ad new.
3. An edit or a repost doesn't use a second slot, and keeps the original's waiting period.
4. Nothing moves to the top more than once a week, whichever ad it's in.
5. A ruling gives me back exactly what was wrongly taken: no less, no more, and only once.
6. A ruling holds for that pair of ads, until a moderator rules on the same pair again.
7. Only I can post, delete or move my ads, and only a moderator can rule on them.
8. If I delete an ad and post it reworded, a swapped title word doesn't stop it being a repost.
9. If the titles tell my new item from a listed one, posting it doesn't take the listed one down.
10. No reply to me has scores or phrases, or anything of another seller's that isn't on the list.
11. However many versions of my ad are ruled on, I pay for each item once.
12. Nobody posts their way to more than three items on one category's list.

## Other rules that a user would notice

### Matching
- An ad is a *copy* of a running one if its title, description and location have the same letters,
  digits and currency signs, whatever its price and category. Accents and other symbols are ignored.
- Any other ad is scored against each of the seller's recent ads, in every category. The score is
  the percentage of shared wording, of which the titles are half. A close price adds up to 10 and a
  distant one takes 15, the same location adds 5 and another takes 10, and different numbers in the
  titles ("iPhone 12", "iPhone 13") take 35. The best score of 65 or more wins, and then the latest ad.
  An ad that the titles rule out (README.md) is passed over.
- In telling titles apart, a number that isn't a price is a word, and is never taken for a typo.
- Filler words, synonyms and price talk are English. Other languages are compared word for word.
- A price's name is the words since the price before it, or those after it on a line like "$40 desk,
  $10 lamp". The words of a rate aren't a name, and "$40. A year old" isn't a rate.
- A price that's in both the title and the description is read where the description has it, unless
  the title is a bundle by itself.
- Lines that end in a number with no currency ("Desk: 40") are prices too, if the ad's price is one
  of them or their total. Remarks, phone numbers that begin with 0, and common details such as
  "Width 60" or "Bedrooms: 2" aren't.
- A single item with several prices is also matched by the name of each, once it's off the list.
- A bundle counts as 12 items at most.
- A list of items with no prices is a bundle only if they're the seller's earlier ads. Otherwise it
  looks like a list of features, and is left to a moderator. An ad doesn't join two earlier ones
  that match each other, if the titles tell it from either. Nor does it join a listed item that the
  titles tell it from, if its title has a word that none of the joined ads has.
- A wording that had several items last time has at least as many when it's sent again, and isn't
  charged for those that still have a slot.
- Sellers see which ads theirs repeats, but not the scores or phrases.

### The list
- An edit or a repost gets a new id, and keeps the original's place, end and category.
- A thing is on the list in one ad at a time. Posting one item of a bundle alone replaces the
  bundle, and the other items can be posted again for nothing.
- A bundle has the place and the end of its oldest item.
- If a submission would have repeated an ad but for its having ended, and that ad's week is still
  running, it keeps that ad's `top_at` and `next_move_at`. It's still `new`, and takes a slot for a
  fresh 30 days. The same goes for each item of a bundle. One item that matches a whole bundle keeps
  the latest week in it.
- Moderators see that match. A ruling of `different` on any version of each of the two lifts the wait.
- A bundle whose items would have their slots in more than one category is `mixed_categories`, even
  if it's over the limit too. Its new items count in the category that it was sent to.
- The exception is where one running ad, listed or not, already offers all of those items, as a saved
  bundle or a ruling can bring about. The bundle then goes on that ad's list, wherever it was sent.
- Only a listed ad can be deleted or moved.
- An ad that's over the limit or mixed takes no slot, replaces nothing, and is never listed later by
  itself. The seller sends it again once a slot is free or a moderator has ruled.

### Rulings
- A ruling on a pair corrects the later ad, and a ruling on a copy corrects the ad that it copies.
  The ads that repeat the corrected one follow it.
- But if only other versions join two single ads, `different` undoes the weakest match between them
  (README.md), and corrects the ad that made it. It's refused if there's none that it may undo. The
  ruling holds for the pair that the moderator named, and the reply shows the later of those.
- `same` gives a slot back only on the ad that took it, and not on a rewording of that ad.
- Two ads are *versions* if they offer just the same items, leaving counts aside. An ad that wasn't
  listed when it was sent is nobody's version.
- A lower count also corrects each version that has more items and no count of its own. A count is
  lower if the ad has more items than that, or had before any count. That doesn't bind the other
  versions' wordings when they're posted again.
- Versions share their slots, and between them take as many as the one with the most items would.
  That holds when counted wordings are posted again too. An item's slot runs from the earliest
  version that has it, in the category that that one was sent to.
- The corrected ad has to be under 30 days old. For `same`, the earlier ad has to have been running
  when the later one was posted.
- `different` charges the slot from when the ad was posted, so `slots_restored` is negative. The ad
  gets the place that it would have had, and an ad that it wrongly replaced is listed again.
- An ad that was a bundle only by what it matched, and not by its prices or a count, pays one slot
  in all for `different`. If it really has more items, that takes a count.
- A lower count drops the items that took a slot first, and a higher one brings back repeats first.
- If `same` joins two listed ads, the later stays. If only one was listed, that one stays. An ad
  that was new then shows as a `repost`, either way.
- A ruling applies for good to copies of its two ads. A rewording follows the ad that it's closest to.
- An ad keeps an item that was ruled `same`, even if its wording no longer reads as a bundle.
- A ruling is refused if it would undo one on another pair, or revive an ad whose copy is running.

### Limits
- A title has up to 120 characters, a description 2,000 and a location 80. A price is in cents, of
  one currency for the whole site.
- A seller may send 200 submissions in 30 days, and have 8 requests open at once.
- A submission gets 409 `busy`, and has to be sent again, if it would be judged against more than 30
  ads that it wasn't compared with beforehand, as when that many arrive meanwhile. If a slot ends or
  a moderator rules meanwhile, or the week of an ended ad that it's close to runs out, all of the
  seller's ads count toward that.
- If another of the seller's ads arrives while a bundle is being compared, the bundle falls back on
  30 other matching ads at most.
- A submission is deleted when its seller sends another, 90 days or more later.
