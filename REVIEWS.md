# Reviews

## 2027-01-07, of 28a53b1

Tried on the built server: ordinary and odd wordings, strangers, bad bodies, a repeated key, six
corrections at once, a kill and a restart, paging, 200 ads of the largest size, and a queue of 200
appeals. Also about 30,000 random posts, deletions, moves, corrections, rulings and grants, checked
against the rules in NOTES.md. Two thirds of those ran on a copy with shortened days, so that ads
ended. Every case below was seen on the program as it's committed, with a fresh seller and one location.

### Bugs, worst first

**1. A right count makes two real items one, so that each takes the other down.**
- Input: post "Bike and helmet", "Trek bike £120. New tyres £30. Giro helmet £20.", at £120, which
  takes 3 slots. The tyres are on the bike, so a moderator rules a count of 2, directly or by a grant.
  Post "Trek bike" at £120, and then "Giro helmet" at £20.
- Right: both are listed, in the 2 slots that the seller has paid for (rules 5 and 9). That's what
  happens if the tyres come last in the description.
- Seen: the helmet is an `edit` that takes the bike down, with 2 slots still used. If both were listed
  before the count, the count itself takes the helmet down. Ruling the two `different` lists both, but
  charges a third slot for two items (rule 11), and the seller's next ad is `over_limit`.

**2. One car takes down another that the titles tell it from.**
- Input: post "Ford Focus", "New clutch £450, new tyres £200. Drives well, long MOT.", at £1,500, and
  rule a count of 1, as in the ticket's fourth case. Post "Vauxhall Astra", "New clutch £400, new tyres
  £180. Diesel estate.", at £2,500.
- Right: the Focus stays up (rule 9). It's a single listed item, and each title has words that the other
  ad lacks. README.md called that proved for any submission that "isn't judged a bundle".
- Seen: the Astra gets 201 as an `edit`, with `items` 1 and `slots` 0, and the Focus is `replaced`.
  Without the count, the Astra is a `bundle` with `slots` 0, and takes the Focus down too.

**3. A count on an edit undoes a correction of its category.**
- Input: send "Red mountain bike", "Trek, 21 gears", at £120, to garden, and correct it to hobbies.
  Send "Mountain bicycle, red", "21 gears. Trek!", at £110, to garden, which is an `edit` on the hobbies
  list. Rule a count of 2 on that edit.
- Right: it stays on the hobbies list. The ticket says that it's an ad of the new category from then
  on, and that its edits go there wherever they're sent. README.md said so of its counts too.
- Seen: it moves to the garden list, with one slot in each category. Sending it again to hobbies leaves
  it in garden. With no correction, a count likewise moves any edit to the list that it was sent to.

**4. A remark about delivery hides a bundle whose prices are in brackets.**
- Input: post "Toys", "Lego (£5), puzzle (£3), doll (£4), train (£2). Delivery £2.", at £14.
- Right: a `bundle` of 4, held back as `over_limit`. It's that without the last sentence, or without
  the brackets, and README.md says that remarks such as "delivery $10" don't count.
- Seen: 201, `new` and listed, with 1 slot. So is "…, train (£2), or £12 for all."

### Gaps, for the owner to decide
Each of these is documented or could be meant, but can hurt a seller or let one dodge the limit.
- **A correction carries off an ad that was wrongly replaced** (the second open question in NOTES.md).
  "Folding table" is in garden. "Folding table tennis table", with the same description and a close
  price, is sent to sports and taken for its edit. The seller corrects it to sports, and a moderator
  rules `different`. The garden table is now listed and charged in sports, for good once its 24 hours are up.
- **Titles don't protect anything that's been in a bundle.** Post "Bike £120, helmet £20", and then "Trek
  bike" alone. "Kids bike" at £100 is then an `edit`, and takes the Trek down.
- **Nor do they protect against a bundle.** "Pine bedroom furniture", "Table £150, wardrobe £100", takes
  down a listed "Oak table" at £200. After "Girls winter clothes", "Coat £10, boots £5", in clothing,
  "Mens fishing gear", "Coat £40, rod £25", is held back in sports as `mixed_categories`.
- **Some different items are taken for edits:** "Mens winter coat" after "Womens winter coat", and
  "Samsung Galaxy S21+" after "Samsung Galaxy S21", which even counts as a copy, so no ruling can part them.
- **Some single items pay for two slots,** such as "Sofa": "Great sofa, £200. Cash on collection, no
  offers below £180."
- **Some bundles pay for one:** "Lego £5 new, puzzle £3 new, doll £4 new, train £2 new", prices in "50p"
  or "50元", and a list with no prices. So does a list like "Lego: 5" that's first sent at a price that
  isn't in it, and then sent again at its total.
- **A repost is `new` if its vowels are swapped for Cyrillic ones** that look the same.
- **Deleting the account and joining again,** by the same name, gives a fresh allowance at once.
- **The limits allow more than a request's memory.** The 181st version of a full-size bundle of three,
  written in characters such as "㌃" that stand for three letters, gets 500 `unsure`. Nothing was lost,
  and the seller could still post a short ad. Latin, Han and Hangul of the same size were fine.

## 2027-01-07, a second review, of 8eda4f1

The code is the same as above, so those bugs stand, and aren't repeated. This one tried edits of
bundles, rulings that come after an edit, a correction or a second sending, and the week after an ad
ends. Each case has a fresh seller and one location. Bugs 4 and 6 were seen on the unchanged server
with a simulated clock, and the others on the built one.

Nothing turned up in: data saved by four older builds (3cbad9f, e7e7f7a, c01c70d, 9a19df0) and then
used by this one; 64,000 ads of odd characters and prices; rulings over seven months; a dismissed
moderator's repeated request; a kill just after sellers leave; a second server on the same data, and a
journal that's cut short or damaged, which are all refused; and 200 appeals by sellers with 200 ads
each, whose queue takes 0.1 s.

### Bugs, worst first

**1. A bundle that's barely changed is charged again, or passes as new.**
- Input: post "Desk and lamp", "Desk £40. Solid oak, with three drawers. Lamp £10. Brass, with a green
  shade.", at £50, in furniture. Delete it. Send the same title and price with "Lamp £10. Brass, with a
  green shade. Desk £40. Solid oak, with three drawers."
- Right: a repost of both items, with no slot and the old waiting period (SPEC.md, rule 3). Every word
  is the same. It's that if each item is on a line of its own.
- Seen: it repeats nothing, and has `slots` 2. In furniture it's held back as `over_limit`. Sent to
  other, it's listed with a fresh place at the top, and the seller has paid 4 slots for two items.
- Also seen, with the first ad still listed: an edit that only drops "Solid oak, with three drawers."
  takes a third slot. So does one that puts a line break before "Lamp" and adds "Thanks.", and so does
  posting "Lamp", "Brass, with a green shade.", at £10, alone.

**2. `different` on an edit charges twice for one item, if the other ad is a bundle or the edit is.**
- Input: post "Bike and helmet", "Bike £120, helmet £20", at £140. Post "Kids bike", "Blue, 16 inch
  wheels", at £100, which wrongly replaces it. Edit that by adding ", stabilisers". Appeal the listed
  edit as `different` from the bundle, and grant it.
- Right: the bundle and the edit are listed, in 3 slots (rules 5 and 11, and "an ad that it wrongly
  replaced is listed again"). That's what ruling on the first "Kids bike" does.
- Seen: both versions of the kids' bike are listed, and the bundle stays `replaced`. Granting
  `different` on the first version too brings it back, but with 4 slots for three items, and the kids'
  bike still listed twice.
- The other way round: post "Oak table" at £200, then "Pine bedroom furniture", "Table £150, wardrobe
  £100", at £250, and edit that to £140 and £240. `different` on the edit charges a slot and leaves the
  oak table down. `different` on the first version then makes it 4 slots for three items.

**3. Adding prices to an ad that a moderator has counted charges for its items again.**
- Input: post "Toys", "Lego castle, jigsaw puzzle and rag doll.", at £12, in hobbies, and rule a count
  of 3. Send "Toys", "Lego castle £5, jigsaw puzzle £3 and rag doll £4.", at £12.
- Right: it replaces the first, in the 3 slots that are paid for (rules 3 and 11). Without the count, it
  does replace it, and the seller pays 3 in all.
- Seen: it repeats nothing, and is held back as `over_limit` with `slots` 3. Sent to other, it's listed
  beside the first, at the top, and the seller has paid 6 slots for three items.

**4. A hyphen or a space gets an ended ad out of its week.**
- Input: post "Xbox" at £100, with no description. On day 29, move it to the top, and post "Desk" at
  £100. 25 hours later, when the Xbox has ended, post "X-box" at £100.
- Right: it keeps the Xbox's `top_at` and `next_move_at` (rule 4, and "The list" in NOTES.md). It does
  without the desk, or if it's sent as "Xbox".
- Seen: it's on top at once, 25 hours after its last move. So is "So fa" after "Sofa".

**5. A ruling of `same` undoes a correction of the category.**
- Input: send "Red mountain bike", "Trek, 21 gears", at £120, to garden, and delete it. Send "Trek
  hardtail", "Crimson, 21 speed", at £120, to garden, where it's `new`, and correct it to sports. Appeal
  it as the `same` as the first, and grant that.
- Right: one slot comes back, and it stays in sports. The ticket says that it's an ad of the new
  category from then on. With the ruling before the correction, as a right verdict would have had it,
  it ends in sports.
- Seen: the slot comes back, but the ad is on the garden list, and its slot is there too.

**6. `different` frees the wrong ad from an ended ad's week.**
- Input: post "Mens winter coat", and move it to the top on day 29. 25 hours later, post "Womens winter
  coat", which keeps its week, and then "Mens winter coat" again, which is taken for an edit of that.
  All are at £100. Rule those last two `different`.
- Right: the men's coat waits out its week (rule 4), and the women's is freed, since `different` "on any
  version of each of the two lifts the wait".
- Seen: the men's coat is on top 25 hours after its last move, and the women's still has the old place.

**7. An appeal on a held-back ad can't be granted once the seller has got that ad listed.**
- Input: with 2 slots used in vehicles, send the ticket's Ford Focus there. It's held back. Appeal for a
  count of 1. Send the same ad to other, where it's listed in 2 slots. Grant the appeal.
- Right: it's granted, and gives back a slot, since a ruling applies to copies. Ruling that count
  directly on the listed copy does just that, and marks this appeal `granted`.
- Seen: 409 `contradicts_ruling`, though the seller has no ruling at all. The seller can't appeal the
  listed copy meanwhile (`already_appealed`), and a rejection would close the question. An appeal for
  `same` on a held-back ad is refused in the same way.

### Gaps, for the owner to decide
- **A correction frees a slot for good.** Post a car in vehicles, correct it to garden within 24 hours,
  delete it, and post the next. Five cars went through vehicles that way, which then had no slot used.
  Only the room in the other categories stops it.
- **Punctuation gets a bundle in for one slot.** Post "Lego £.5, puzzle £.3, doll £.4, train £.2", which
  is one item. The same without the dots is its copy, and is listed with `items` 1.
- **A grant can put a sold item back on the list.** A rewording of a listed bike is held back, and is
  appealed as `same`. The seller then deletes the bike. The grant sends the rewording, and it's listed.
- **More different items are taken for edits,** with no description and one price: "Audi Q3" after "Audi
  A3", "Mercedes C class" after "Mercedes A class", and "Girls coat age 10" after "Girls coat age 1".
  So are the Hindi "तेल" (oil) after "ताला" (lock), and the Thai "เสื่อ" (mat) after "เสื้อ" (shirt).
- **One new item can take down two.** "Dining chairs", "Suit a table in the garden", is a bundle of a
  listed "Dining table" and "Garden chairs", and replaces both. So is "Dog bed", after "Dog" and "Bed".
- **A moderator sees the scores and phrases of their own ads,** which rule 10 keeps from sellers.
- **The only admin can delete their account, and anyone can then join by that name.** That member gets
  no rights, but nobody can appoint moderators until the server is restarted with another `ADMIN_NAME`.
