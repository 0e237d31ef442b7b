# Notes

## Rules that must always hold
1. Every condition that I have to meet to get the headline price is in the edition that I'm reading. If one can't be, the edition is withheld.
2. My monthly payments add up to the advertised total, in whole won.
3. I'm never shown an offer once a discount that it relies on has closed.
4. The fine print has only approved sentences, and fits its space without being cut.
5. Stores get only what a reviewer saw and released, an offer's editions are those of its own draft, and nobody releases their own draft.
6. If the monthly price in a headline needs a discount that ends, that same edition tells me how long it lasts, or it's withheld. A marketer can't keep that out of the fine print by drafting the offer for fewer months.
7. Only staff can tell that a draft exists, or see an offer's title.
8. If I meet an edition's conditions, none of my bills is more than the highest payment that it states, during the offer or after it.
9. An offer that's taken down stays down until a reviewer reads it again and releases it.
10. Saving a draft without changing its terms never changes who may release it.
11. I'm never shown an offer that nobody could get: by the catalog, all of its discounts go together, on that plan and device, for someone of one age.
12. If an offer makes me pay for an add-on, its fee is counted exactly once in each monthly price and total that it falls in.
13. Moving a discount's last day changes no price, and none of its other terms.
14. Moving a day never reopens a discount that has closed.
15. The spaces in a name never change a price, or whether discounts go together.
16. Once I've changed my password, neither the old one nor an earlier token gets anyone in.
17. A released offer's `editions_down` is 0 just when stores get every edition that was released.

## Other rules
**Prices**
- Amounts include VAT, and are at most 100,000,000 won. An offer has up to 120 months, 20 discounts and 8 headlines, and a discount has up to 10 requirements.
- Plan discounts begin with the first bill, and each percentage is of the full fee. Device discounts come off before interest.
- A month's interest and a percentage discount are rounded down to a won.
- Installments are the smallest equal amounts that repay the device. The last ones take up the difference, so they may be less, or nothing: 100 won over 24 months is twenty of 5 won and four of 0.
- There are nine kinds of requirement. A discount that needs something else, such as an occupation, can't be described, and mustn't be entered without it.
- A discount with no `plans`, `min_plan_fee`, `devices` or `groups` goes with anything. That includes all that were entered before the catalog had those, so the reviewer still checks them.
- Those lists may repeat a name, and a discount that names a group twice doesn't conflict with itself.
- A discount whose own ages or add-on fees disagree can be entered, and every draft that has it gets 422.
- An add-on may be free. It's still printed, and its offer's bills still have `add_ons`.
- A draft gets 422 if its discounts exceed the plan's fee or the device's price, or if its installments or a required contract outlast it, since its total would then leave out payments.

**Fine print**
- It may take 160 columns on a banner, 480 on a shelf card and 4,000 in a listing. An ASCII character takes one column, and any other that takes room takes two. An accent that's typed apart from its letter takes none, and a flag is two characters.
- Reviewers approve the sentences. No wording comes built in.
- A banner or a shelf card has only the conditions of the discounts that lower its headline's price, or that add an add-on's fee to a monthly price's or a total's bills. Its highest payment is for a customer who gets no others. A listing shows every payment, so it has the conditions of them all, and the months of each that ends, whatever its headline is.
- A `price_period` is all the months around the headline's that cost no more. If the edition leaves out a device discount, it starts after the installments, since that discount could make one of the last few dearer.
- With an add-on, one of those last few can be the dearest month. For rule 8, the highest payment then allows for the device discounts that are left out: for one, by its own installments, and for several, by the first installment with the smallest. This only matters if one is tiny, under about 600 won for 24 installments at a usual rate.
- Where discounts ask for different amounts of one thing, such as two family lines and three, only the strictest is printed.
- A sentence is used only in its `formats`, and only if everything that it covers applies. Of wordings that are equally short, the one whose first printed sentence was approved earlier is preferred. If that sentence is the same, the next decides.
- A sentence that covers one kind is repeated for each condition of that kind. One that covers several is used only if the edition has exactly one of each.
- There can be 500 approved sentences, of up to 500 characters.
- Names and sentences can't have line breaks, invisible characters or any space but the ordinary one. An accent has to be on a letter, and a joining Hangul vowel or final consonant has to be in a modern syllable.
- A discount, draft or sentence that was already saved with invisible characters is left as it is, and can go into a release.

**Releasing and coming down**
- Any marketer may edit a draft unless it's released. Reordering its discounts or headlines counts as changing its terms.
- A release gets 409 if the draft or its wording has changed since it was read, a discount has closed, or no edition fits.
- A release that repeats its `idempotency-key` does nothing, even after a takedown. It gets its first reply, or 409 `already_done` if that was over 1 MiB.
- An offer that had no release when takedowns began to be counted is treated as taken down then, so it has to be read again.
- Released wording stays as it is until the offer is released again or taken down, even if an earlier version wrote it and it falls short of rule 4, 6, 8, 11, 12 or 15. A release that's refused leaves the earlier one up. `GET /offers/:id` shows what a release would publish now, and /published shows what stores get.
- A released offer is `outdated` if those two differ. Only what stores get is compared, and not which sentences it was made from. An edition that's down, and that a release would withhold too, makes no difference.
- Stores don't sign in. A released edition is an advertisement, so anyone may fetch it.
- Withdrawing a sentence takes down just the editions that use it.
- When any of an offer's discounts closes, all of its editions come down, even those whose headline didn't need that discount.
- Only a discount's last day can be edited, and closing it by hand is final.
- Stores don't get a released edition while a discount that it relies on has a last day before its printed deadline, or has one and it prints none. The offer stays `released`, and its other editions stay up. This isn't a takedown, so the edition is back if the day is moved to its printed deadline or later.
- A last day is compared with the server's clock at each fetch, and passing it isn't saved. So if the clock is set back over midnight, the offer is up again, and the day can be moved.
- A move is judged by the clock as it's made. If that's just before midnight and it's saved just after, a fetch in between finds the offer down.

**Accounts**
- An admin's role can't be lowered, even by another admin.
- A password needs at least 8 characters, and can't be a common one or its member's name.
- A new password may be the same as the old one. That only ends the earlier tokens.
- A change of password that lacks either field gets 400 `bad_password`.
