# Reviews

## 2027-01-07, of 28a53b1

Tried on the built server: ordinary and odd wordings, strangers, bad bodies, a repeated key, six
corrections at once, a kill and a restart, paging, 200 ads of the largest size, and a queue of 200
appeals. Also about 30,000 random posts, deletions, moves, corrections, rulings and grants, checked
against the rules in NOTES.md. Two thirds of those ran on a copy with shortened days, so that ads
ended. Every case below was seen on the program as it's committed, with a fresh seller and one location.

### Bugs, worst first

**1. A right count makes two real items one, so that each takes the other down.**
- Input: post "Bike and helmet", "Trek bike £120. New tyres £30. Giro helmet £20.", at £120, which
  takes 3 slots. The tyres are on the bike, so a moderator rules a count of 2, directly or by a grant.
  Post "Trek bike" at £120, and then "Giro helmet" at £20.
- Right: both are listed, in the 2 slots that the seller has paid for (rules 5 and 9). That's what
  happens if the tyres come last in the description.
- Seen: the helmet is an `edit` that takes the bike down, with 2 slots still used. If both were listed
  before the count, the count itself takes the helmet down. Ruling the two `different` lists both, but
  charges a third slot for two items (rule 11), and the seller's next ad is `over_limit`.

**2. One car takes down another that the titles tell it from.**
- Input: post "Ford Focus", "New clutch £450, new tyres £200. Drives well, long MOT.", at £1,500, and
  rule a count of 1, as in the ticket's fourth case. Post "Vauxhall Astra", "New clutch £400, new tyres
  £180. Diesel estate.", at £2,500.
- Right: the Focus stays up (rule 9). It's a single listed item, and each title has words that the other
  ad lacks. README.md called that proved for any submission that "isn't judged a bundle".
- Seen: the Astra gets 201 as an `edit`, with `items` 1 and `slots` 0, and the Focus is `replaced`.
  Without the count, the Astra is a `bundle` with `slots` 0, and takes the Focus down too.

**3. A count on an edit undoes a correction of its category.**
- Input: send "Red mountain bike", "Trek, 21 gears", at £120, to garden, and correct it to hobbies.
  Send "Mountain bicycle, red", "21 gears. Trek!", at £110, to garden, which is an `edit` on the hobbies
  list. Rule a count of 2 on that edit.
- Right: it stays on the hobbies list. The ticket says that it's an ad of the new category from then
  on, and that its edits go there wherever they're sent. README.md said so of its counts too.
- Seen: it moves to the garden list, with one slot in each category. Sending it again to hobbies leaves
  it in garden. With no correction, a count likewise moves any edit to the list that it was sent to.

**4. A remark about delivery hides a bundle whose prices are in brackets.**
- Input: post "Toys", "Lego (£5), puzzle (£3), doll (£4), train (£2). Delivery £2.", at £14.
- Right: a `bundle` of 4, held back as `over_limit`. It's that without the last sentence, or without
  the brackets, and README.md says that remarks such as "delivery $10" don't count.
- Seen: 201, `new` and listed, with 1 slot. So is "…, train (£2), or £12 for all."

### Gaps, for the owner to decide
Each of these is documented or could be meant, but can hurt a seller or let one dodge the limit.
- **A correction carries off an ad that was wrongly replaced** (the second open question in NOTES.md).
  "Folding table" is in garden. "Folding table tennis table", with the same description and a close
  price, is sent to sports and taken for its edit. The seller corrects it to sports, and a moderator
  rules `different`. The garden table is now listed and charged in sports, for good once its 24 hours are up.
- **Titles don't protect anything that's been in a bundle.** Post "Bike £120, helmet £20", and then "Trek
  bike" alone. "Kids bike" at £100 is then an `edit`, and takes the Trek down.
- **Nor do they protect against a bundle.** "Pine bedroom furniture", "Table £150, wardrobe £100", takes
  down a listed "Oak table" at £200. After "Girls winter clothes", "Coat £10, boots £5", in clothing,
  "Mens fishing gear", "Coat £40, rod £25", is held back in sports as `mixed_categories`.
- **Some different items are taken for edits:** "Mens winter coat" after "Womens winter coat", and
  "Samsung Galaxy S21+" after "Samsung Galaxy S21", which even counts as a copy, so no ruling can part them.
- **Some single items pay for two slots,** such as "Sofa": "Great sofa, £200. Cash on collection, no
  offers below £180."
- **Some bundles pay for one:** "Lego £5 new, puzzle £3 new, doll £4 new, train £2 new", prices in "50p"
  or "50元", and a list with no prices. So does a list like "Lego: 5" that's first sent at a price that
  isn't in it, and then sent again at its total.
- **A repost is `new` if its vowels are swapped for Cyrillic ones** that look the same.
- **Deleting the account and joining again,** by the same name, gives a fresh allowance at once.
- **The limits allow more than a request's memory.** The 181st version of a full-size bundle of three,
  written in characters such as "㌃" that stand for three letters, gets 500 `unsure`. Nothing was lost,
  and the seller could still post a short ad. Latin, Han and Hangul of the same size were fine.
