# Phone Offer Fine Print

An HTTP service that prices mobile phone offers, and publishes them with the fine print that they need.

A marketer drafts an offer from a plan, a device on installments and some discounts. The service works out each month's payment, finds the conditions that each headline relies on, and picks the shortest approved sentences that disclose them. Each headline gets three *editions*: a banner, a shelf card and a full listing. A reviewer releases those that fit, and stores fetch them until a discount closes.

## Running it
    stet build
    ADMIN_NAME=boss ADMIN_PASSWORD='a long password' tmp/main

It listens on `HOST` (127.0.0.1) and `PORT` (8080), and keeps its data in the folder `DATA` (data). Set `HOSTS` to its public names. The first start makes the admin. **`ADMIN_PASSWORD` resets nothing after that,** so change the password with `PUT /password`. Back up `DATA` before an upgrade, since an earlier version may not open it afterward.

This publishes a banner, with the admin as its reviewer:

```sh
call() { curl -s -X "$1" "127.0.0.1:8080$2" -H "Authorization: Bearer $3" --json "$4"; }
field() { python3 -c "import json, sys; print(json.load(sys.stdin)['$1'])"; }

boss=$(curl -s 127.0.0.1:8080/login --json '{"name": "boss", "password": "a long password"}' | field token)
joined=$(curl -s 127.0.0.1:8080/join --json '{"name": "mina", "password": "another password"}')
mina=$(echo "$joined" | field token)
call PUT "/members/$(echo "$joined" | field id)/role" "$boss" '{"role": "marketer"}'

call POST /sentences "$boss" '{"text": "{plan}(월 {plan_fee}원), {installments}개월 할부(연 {annual_percent}%) 기준.",
  "covers": ["plan", "installments"], "formats": ["banner", "shelf_card", "listing"]}'
call POST /sentences "$boss" '{"text": "가족 {family_lines}회선 결합 시.",
  "covers": ["family_lines"], "formats": ["banner", "shelf_card", "listing"]}'

family=$(call POST /discounts "$mina" '{"name": "가족결합", "benefit": {"won_off_plan": 10000},
  "requires": [{"family_lines": 3}]}' | field id)
offer=$(call POST /offers "$mina" '{"title": "봄 행사", "months": 24,
  "plan": {"name": "5G 스탠다드", "monthly_fee": 75000},
  "device": {"name": "갤럭시 S27", "price": 1000000, "installments": 24, "annual_percent": 5.9},
  "discounts": ["'$family'"], "headlines": [{"payment_in_month": 1}]}')

call POST "/offers/$(echo "$offer" | field id)/release" "$boss" \
  '{"fingerprint": "'$(echo "$offer" | field fingerprint)'"}'
curl -s 127.0.0.1:8080/published/banner
```

The banner reads "갤럭시 S27 월 109,276원", with the fine print "5G 스탠다드(월 75,000원), 24개월 할부(연 5.9%) 기준. 가족 3회선 결합 시."

## Routes
Each role includes the ones above it in this table. Someone who has just joined has the role `no_access`. **An admin's role can't be lowered,** even by another admin, so an admin who leaves can go on releasing offers.

| Who | Route | What it does |
|-|-|-|
| Anyone | `GET /published/:format`, `GET /published/:format/:id` | What stores may show now, as a `banner`, `shelf_card` or `listing` |
| | `POST /join`, `POST /login`, `POST /logout`, `GET /healthz` | Accounts, and a health check |
| `no_access` | `PUT /password` | Changes the caller's own password |
| `marketer` | `GET`, `POST /discounts`, `POST /discounts/:id/close` | The catalog of discounts |
| | `PUT /discounts/:id/last_day` | Moves a discount's last day, as with `{"last_day": "2027-04-30"}` |
| | `GET`, `POST /offers`, `GET`, `PUT /offers/:id` | Drafts. One comes back with its payments, and each edition's conditions and `fine_print`, or why it's `withheld` |
| | `DELETE /offers/:id/release` | Takes an offer down, so that it can be edited |
| | `GET /sentences` | The approved sentences |
| `reviewer` | `POST /sentences`, `DELETE /sentences/:id` | Approves a sentence, or withdraws it |
| | `POST /offers/:id/release` | Releases the editions that fit. It takes the `fingerprint` of the offer as it was read |
| `admin` | `GET /members`, `PUT /members/:id/role` | Roles |

A list has `items`, and `next` if there are more, which you pass as `?from=`. It takes a `limit` of up to 200. An error has a code in `error`, and a `message`.

**Changing a password** takes `old_password` and `new_password`. The reply is a login's, with a new `token`, and all of that member's earlier tokens stop working. A wrong old password gets 403 `bad_password`, and a new one that joining would refuse gets 400 `bad_password`. A refusal changes nothing.

**A draft's** `drafted_by` is whoever last changed its terms, and they get 403 `own_draft` if they release it. A save that changes nothing, or only the title, leaves that as it was.

**After a takedown,** every fingerprint that was read before it gets 409 `changed`, so a reviewer has to read the offer again. A release can be repeated while the offer is up. Taking down an offer that has no release changes nothing.

**Released editions** keep their wording until the offer is released again or taken down. A whole offer whose status is `released` has `outdated`. That's true if the editions that stores get now differ from those that a release would publish now: one is missing, extra or worded differently. `GET /offers` doesn't have it.

**An offer from before spaces were ignored** may have discounts that now clash. If it's released, **it stays up, and `GET /offers` gives no sign of that,** so read each released offer after upgrading. Reading or releasing it gets the 422 that a new draft would. It can still be taken down and corrected.

**`editions_down`** is the number of a `released` offer's editions that stores don't get now, because a sentence was withdrawn or a last day was moved. One that was withheld at the release doesn't count. It's in `GET /offers` and in the whole offer, and an offer with another status doesn't have it. It's no part of the fingerprint, and stores never see it.

**A discount's** `benefit` is `{"won_off_plan": 10000}`, `{"percent_off_plan": 25}` or `{"won_off_device": 300000}`. It `requires` any of `{"family_lines": 3}`, `{"contract_months": 24}`, `{"card": {"name": "신한카드", "monthly_spend": 300000}}`, `"autopay"`, `"number_transfer"`, `"trade_in"`, `{"min_age": 19}`, `{"max_age": 34}` and `{"add_on": {"name": "폰케어", "monthly_fee": 6000, "months": 3}}`. With `"months": 6`, a plan discount is only on the first six bills. With `"last_day": "2027-03-31"`, a discount closes at the end of that day in Korea.

**A last day can be moved** later or earlier, or given to a discount that had none, but not removed. A discount that has closed gets 409 `discount_closed`, and a day before today in Korea gets 422 `day_has_passed`. Drafts print the new day at once, and keep their `drafted_by`. A released offer closes on the new day, and the `last_day` that stores get is the earliest of its discounts' days as they are now. Its wording isn't rewritten, so:
- After a later day, its editions stay up with the old deadline, and it's `outdated` if a release would print another.
- **After an earlier day, or a first one, stores stop getting each edition whose deadline is now too late or missing.** A reviewer has to read the offer and release it again. Editions that don't rely on that discount stay up.

**An age** is the customer's at sign-up, from 0 to 120, and the limit itself qualifies. An edition prints only the highest `min_age` and the lowest `max_age` of the discounts that it relies on.

**An add-on** is on the first `months` bills, and is then taken to be canceled. Every bill of an offer with add-ons has `add_ons`, the sum of that month's fees. They count in the payments and the total, but not in the device's price, and no discount comes off them. One that's required several times is billed once, for the most months. An edition prints it once, with the most months of the discounts that it relies on, spelled as in the first that asks for those. A `payment_in_month` or `total` edition relies on every discount that requires an add-on, even one that doesn't lower its price.

**What a discount goes with** can be limited by `plans` and `devices` (1 to 50 names each), `min_plan_fee` (won, before discounts) and `groups` (1 to 10 names). These add no fine print, and stores never see them. A draft that breaks its discounts' terms gets 422 and isn't saved. The `message` names the discount or the pair at fault, and says what to change.

| `error` | When |
|-|-|
| `plan_not_eligible` | The plan isn't one of `plans`, or its fee is under `min_plan_fee` |
| `device_not_eligible` | The offer has no device that's one of `devices` |
| `discounts_conflict` | Two discounts share a group |
| `no_age_qualifies` | A `min_age` is above a `max_age` |
| `add_on_fees_differ` | One add-on has two fees |
| `add_on_outlasts_offer` | An add-on has more months than the offer |

**Two names** are of one card, plan, device, group or add-on if they differ only in their spaces, in case, or in whether their letters are typed whole or in parts. They're saved and printed as typed. **Any other spelling is another name,** so "선택약정" conflicts with "선택 약정" but not with "선택-약정". **A discount that's entered twice with no group comes off twice.** Only the reviewer can catch those.

**A headline** is `{"payment_in_month": 1}`, `"total"` or `"device_price"`. The service writes its words and its price.

**A sentence** `covers` one or more kinds of condition, and has each of their placeholders exactly once:

| Kind | Placeholders | An edition needs it if |
|-|-|-|
| `plan` | `{plan}` `{plan_fee}` | Always |
| `installments` | `{installments}` `{annual_percent}` | The offer has a device |
| `contract_months` | `{contract_months}` | A discount that it relies on requires that |
| `family_lines` | `{family_lines}` | The same |
| `card` | `{card}` `{card_spend}` | The same |
| `autopay`, `number_transfer`, `trade_in` | | The same |
| `min_age` | `{min_age}` | The same |
| `max_age` | `{max_age}` | The same |
| `add_on` | `{add_on}` `{add_on_fee}` `{add_on_months}` | The same |
| `discount_period` | `{discount}` `{discount_months}` | Such a discount has `months`. On the banner or shelf card of a `total` or a `device_price`, only if they're fewer than the offer's |
| `price_period` | `{first_month}` `{last_month}` `{highest_payment}` | Some month of the offer costs more than the headline's month |
| `deadline` | `{last_day}` | Such a discount has a last day |

So a listing or a `payment_in_month` headline always says how long its discounts last, whether that's fewer months than the offer's, as many, or more. It prints each discount's own months. If no approved sentence covers that, or it doesn't fit, the edition is withheld.

A `highest_payment` also counts every bill after the offer's months, when the installments are over and each discount runs for its own months. A price that only rises after the offer has no `price_period`.

**The fine print** is the shortest that discloses every condition and gives each add-on once. Other conditions may be repeated. If there's none that fits, the edition is `withheld`:

| `reason` | When |
|-|-|
| `no_sentence` | No sentence can be used for the `kinds` that it lists |
| `repeats_add_on` | Every condition has a sentence, but every wording would repeat an add-on |
| `too_long` | That shortest wording's `columns` are more than the `space` |

Fine print is measured in columns, to choose the shortest and to see whether it fits. Only ASCII counts as one column, so ※ takes two, as Hangul does. That overcounts some characters, such as é, and may withhold an edition that would have fit.

## What's proved, and what's tested
An edition's *conditions* are the facts that its fine print has to give. The proofs are about which conditions it has. Putting them into sentences is checked on every call.

**Proved,** for every input:

*Prices*
- An offer's total is the sum of its monthly payments. Each payment is whole won, and never negative. It's the plan's fee, less that month's discounts, plus that month's installment and add-ons.
- An add-on's fee is in a month's payment exactly once if any discount requires it for that month, and otherwise isn't in it.
- The device's price after discounts is repaid exactly, with interest on what's still owed. The installments are the smallest equal ones that repay it, though the last ones may be less.
- An offer has no price just when its discounts exceed the plan's fee or the device's price, or its installments, a contract or an add-on outlast it.
- In every format, a headline's price agrees with the bills that the listing shows, and its words end with that price.
- A discount's last day makes no difference to any bill, total or headline's price.

*Conditions*
- A customer who does what an edition's conditions ask, and gets just the discounts that they qualify for, is billed its price.
- The conditions name the plan and the installments. A listing's also cover every discount in the offer.
- If a discount that went into the price has a last day, the conditions give a deadline that's no later.
- They say how long such a discount lasts, if it ends before the offer does. For a monthly price or a listing, they say so whenever it ends.
- If any month of the offer costs more than a monthly price, the conditions give a `price_period`, and no month in it costs more than the price. It's as long as NOTES.md allows, going by the discounts that the edition relies on.
- A customer who does what the conditions ask gets no bill above the highest payment that they state, during the offer or after it.
- Without add-ons, that payment is exactly the highest bill with the discounts that the edition relies on. With add-ons it may be more, but no more than if every installment were as large as the first. The closer figure in NOTES.md is only tested.
- Each placeholder stands for its own name or figure.

*Discounts*
- No route removes a discount or its last day, or changes any of its other terms.
- Once a discount has closed, by hand or by its date, no route moves its day or reopens it. Dates go by the server's clock, so setting that back can reopen one.
- A move is accepted just when the discount is open and the new day hasn't ended in Korea. The discount then has that day.

*Drafts and releases*
- No route adds, changes or releases a draft that nobody could get, by the catalog. Each discount goes with its plan and device, no two share a group, each add-on has one fee, and some age qualifies for them all. The check for that refuses no other draft.
- Every headline is worked out in every format, as an edition or as withheld.
- A release is accepted just when it's of someone else's draft, its discounts are open, the fingerprint matches and some edition fits. Every edition that fits is then saved.
- No route saves a release unless each edition has one of the draft's headlines, with the draft's price, conditions and payments.
- No route lets anyone release their own draft, or changes a draft and leaves it released. A draft belongs to whoever last changed anything but its title.
- No route removes an offer's release without counting a takedown, or changes that count in any other way.

*Stores*
- No edition is picked for a store once any of the offer's discounts has closed.
- Until then, a released edition is picked just when its sentences are still approved, and its deadline isn't too late or missing for any discount that it relies on.
- Each goes out with its own headline, price and payments. The `last_day` beside them is the earliest of the offer's discounts'.
- An offer has `editions_down` just when it's `released`. That counts the released editions which aren't picked, so it's 0 just when they all are.
- Adding or editing a draft makes no difference to what a store finds by an id, or to how it's refused.

**Where the proofs stop.**
- A rule that says "no route" is proved of every route. The others are proved of the functions that the routes call. That a route hands them the right offer, format and time, and saves or sends their answer, is only tested. So are signing in, paging and JSON.
- They describe editions as they're made today. One that an earlier version released comes down like any other, but its price and conditions aren't worked out again.
- They're about calls that don't panic, and they trust Stet's store and libraries.

**Checked on every call:**
- An edition is made, and so can be released, only if each condition has a sentence, each add-on is in just one, no sentence is about a condition that doesn't apply, and the fine print fits its space.
- Each sentence has to be approved for that format at that moment, word for word, with each name and figure in its placeholder's place.
- Each change to the data is checked against its author's role, and for rewording a sentence or approving over 500.

**Only tested:**
- That the `fine_print` which reviewers and stores get has all of the edition's sentences, uncut.
- That the fingerprint changes with the draft, its wording or the count of takedowns. This is what makes a release the one that its reviewer read, and keeps an offer down after a takedown.
- That an edition says no more than it has to. It gives only the strictest of two requirements, such as two spends on one card, and no earlier a deadline than it needs. A banner leaves out the discounts that it doesn't rely on.
- That the search finds fine print which passes the checks above, is the shortest, and isn't withheld needlessly or for the wrong reason.
- The rest of a headline's words, the three spaces, how columns are counted, which requests are refused as malformed, and a 422's code and message.
- Which spellings are of one name, and so that spaces never change a price or whether discounts go together. The proofs compare names as the code does.
- That a change of password shuts out the old one, and every earlier token.
- Which spelling of an add-on is printed, and the order of the fine print.
- Whether a released offer is `outdated`.
- That the routes which close a discount, move its last day, withdraw a sentence or take an offer down do so.
- That the lists and the other routes give away no draft, and that no reply to a store depends on a title.
- The JSON that's sent, opening an earlier version's data, and surviving races, crashes and disk faults.

Whether a sentence's words really mean what it `covers` is for the reviewer to judge.
