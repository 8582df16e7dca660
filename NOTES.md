# Notes

## Open questions about the spec
- **How many is "a few", and for how long?** Three slots in each category. A slot lasts 30 days from
  the first posting, and deleting the ad doesn't give it back. The ad runs for those 30 days.
- **What is "recent"?** An ad whose 30 days are still running, deleted or not. After that, the same
  ad is new again, and takes a new slot.
- **Is the weekly move for each seller or each ad?** For each ad, since the spec gives the original
  a waiting period. Being posted as new counts as a move.
- **What happens to a bundle?** It takes a slot for each item that doesn't have one yet.
- **May a moderator call an ad new that differs only in capitals, spacing or punctuation?** No. The
  spec says "never", so that wins over the right to overrule, even for "1.5 kW" and "15 kW".
- **What if a ruling shows that a seller owes a slot that they don't have?** The ruling stands, the
  ads stay up, and the seller is over the limit until enough slots end.
- **What about one person with several accounts?** Each account is its own seller.

## Rules that must always hold
1. Nobody gets more free ads in a category than the limit, unless a moderator's ruling puts them over.
2. Changing only capitals, spacing or punctuation never makes my ad new.
3. An edit or a repost doesn't use a second slot, and keeps the original's waiting period.
4. Nothing moves to the top more than once a week, whichever ad it's in.
5. A ruling gives me back exactly what was wrongly taken: no less, no more, and only once.
6. A ruling holds for that pair of ads, until a moderator rules on the same pair again.
7. Only I can post, delete or move my ads, and only a moderator can rule on them.
