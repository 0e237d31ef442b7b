# Notes

## Rules that must always hold
1. Every condition that I have to meet to get the headline price is in the edition that I'm reading, or the edition is withheld. For a monthly price, that includes how long each discount that it needs lasts, however few months the offer is drafted for.
2. My monthly payments add up to the advertised total, in whole won. An add-on's fee is counted exactly once in each monthly price and total that it falls in.
3. I'm never shown an offer once a discount that it relies on has closed.
4. The fine print has only approved sentences, and fits its space without being cut.
5. If I meet an edition's conditions, none of my bills is more than the highest payment that it states, during the offer or after it.
6. I'm never shown an offer that nobody could get: by the catalog, all of its discounts go together, on that plan and device, for someone of one age.
7. The spaces in a name never change a price, or whether discounts go together.
8. Stores get only what a reviewer saw and released, and an offer's editions are those of its own draft. An offer that's taken down stays down until a reviewer reads it again and releases it.
9. Nobody releases their own draft, and saving a draft without changing its terms never changes who may release it.
10. Only staff can tell that a draft exists, or see an offer's title.
11. Moving a discount's last day changes no price and none of its other terms, and never reopens a discount that has closed.
12. A released offer's `editions_down` is 0 just when stores get every edition that was released.
13. Once I've changed my password, neither the old one nor an earlier token gets anyone in.

What an earlier version released stays up as it was worded. It may fall short of rules 4 to 7, of rule 1 on how long a discount lasts, or of rule 2 on add-ons.

## Other rules
**Discounts**
- A discount has up to 10 requirements. One that needs something other than the nine kinds, such as an occupation, can't be described, and mustn't be entered without it.
- A discount's lists may repeat a name, and one that names a group twice doesn't conflict with itself.
- A discount whose own ages or add-on fees disagree can be entered, and every draft that has it gets 422.
- Closing a discount by hand is final, and closing it again changes nothing. A draft may still have it, and then has the status `discount_closed`.
- A last day is compared with the server's clock at each fetch, and passing it isn't saved. So if the clock is set back over midnight, the offer is up again, and the day can be moved.
- A move is judged by the clock as it's made. If that's just before midnight and it's saved just after, a fetch in between finds the offer down.
- On a full disk a move gets 507, though a discount can still be closed and an offer taken down.

**Prices**
- Amounts include VAT, and are at most 100,000,000 won. An offer has up to 120 months, up to 20 different discounts, and 1 to 8 different headlines.
- Plan discounts begin with the first bill, and each percentage is of the full fee. Device discounts come off before interest.
- A month's interest and a percentage discount are rounded down to a won.
- Installments are the smallest equal amounts that repay the device. The last ones take up the difference, so they may be less, or nothing: 100 won over 24 months is twenty of 5 won and four of 0.
- An add-on may be free. It's still printed, and its offer's bills still have `add_ons`.
- A draft gets 422 if its discounts exceed the plan's fee or the device's price, or if its installments or a required contract outlast it, since its total would then leave out payments.

**Fine print**
- A banner or a shelf card has only the conditions of the discounts that lower its headline's price, or whose add-ons it counts. Its highest payment is for a customer who gets no others, and its deadline may be later than the offer's `last_day`. A listing shows every payment, so it has the conditions of them all.
- A `price_period` is all the months around the headline's that cost no more. If the edition leaves out a device discount, it starts after the installments, since that discount could make one of the last few dearer.
- With an add-on, one of those last few can be the dearest month. For rule 5, the highest payment then allows for the device discounts that are left out: for one, by its own installments, and for several, by the first installment with the smallest. This only matters if one is tiny, under about 600 won for 24 installments at a usual rate.
- Where discounts ask for different amounts of one thing, such as two family lines and three, or two minimum ages, only the strictest is printed.
- A sentence is used only if everything that it covers applies. One that covers a single kind is repeated for each condition of that kind, and one that covers several is used only if the edition has exactly one of each.
- Of wordings that are equally short, the one whose first printed sentence was approved earlier is preferred. If that sentence is the same, the next decides.
- There can be 500 approved sentences, of up to 500 characters. Another gets 409 `conflict`.
- An accent that's typed apart from its letter takes no column, and a flag takes four.
- Names and sentences can't have line breaks, invisible characters or any space but the ordinary one. An accent has to be on a letter, and a joining Hangul vowel or final consonant has to be in a modern syllable. What an earlier version saved with such characters can still go into a release.

**Releasing and coming down**
- Any marketer may edit a draft unless it's released, and the last save wins, even if it's from an older copy. Reordering its discounts or headlines counts as changing its terms.
- A release gets 409 if a discount has closed, or no edition fits. One that's refused leaves the earlier release up.
- An offer's `released_by` is whoever released it last, until it's taken down.
- A release that repeats its `idempotency-key` does nothing, even after a takedown. It gets its first reply, or 409 `already_done` if that was over 1 MiB.
- An offer that had no release when takedowns began to be counted is treated as taken down then, so it has to be read again.
- `outdated` compares only what stores get, and not which sentences it was made from. An edition that's down, and that a release would withhold too, makes no difference.
- An edition that's down for its deadline comes back if the day is moved to its printed deadline or later. One that's down for a withdrawn sentence needs a new release, even if the same words are approved again.

**Accounts**
- A password needs at least 8 characters, and can't be a common one or its member's name.
- A new password may be the same as the old one. That only ends the earlier tokens.
- A change of password that lacks either field gets 400 `bad_password`.
