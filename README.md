# Phone Offer Fine Print

This is an HTTP service that prices a Korean carrier's mobile phone offers, and publishes each with the fine print that it needs. An advertised price may depend on device installments, a family bundle and discounts that end at different times. The service sees to it that an advertisement either discloses every condition of its price, or isn't published.

A marketer drafts an *offer* from a plan, a device and some discounts, and chooses its *headlines*, which are the prices to advertise. The service works out each month's payment, finds the *conditions* that each headline relies on, and picks the shortest approved sentences that disclose them. Each headline gets three *editions*: a banner, a shelf card and a full listing. A reviewer releases those that fit, and stores fetch them until a discount closes.

## A first offer
Build the service and start it:

```sh
stet build
ADMIN_NAME=boss ADMIN_PASSWORD='a long password' tmp/main
```

Then run this in another terminal, with curl 7.82 or later and Python 3. The boss makes Mina a marketer, and approves two sentences. Mina enters a discount and drafts an offer, the boss releases it, and a store fetches its banner.

```sh
call() { curl -s -X "$1" "127.0.0.1:8080$2" -H "Authorization: Bearer $3" --json "$4"; }
field() { python3 -c "import json, sys; print(json.load(sys.stdin)['$1'])"; }

boss=$(curl -s 127.0.0.1:8080/login --json '{"name": "boss", "password": "a long password"}' | field token)
joined=$(curl -s 127.0.0.1:8080/join --json '{"name": "mina", "password": "another password"}')
mina=$(echo "$joined" | field token)
call PUT "/members/$(echo "$joined" | field id)/role" "$boss" '{"role": "marketer"}' > /dev/null

call POST /sentences "$boss" '{"text": "{plan}(월 {plan_fee}원), {installments}개월 할부(연 {annual_percent}%) 기준.",
  "covers": ["plan", "installments"], "formats": ["banner", "shelf_card", "listing"]}' > /dev/null
call POST /sentences "$boss" '{"text": "가족 {family_lines}회선 결합 시.",
  "covers": ["family_lines"], "formats": ["banner", "shelf_card", "listing"]}' > /dev/null

family=$(call POST /discounts "$mina" '{"name": "가족결합", "benefit": {"won_off_plan": 10000},
  "requires": [{"family_lines": 3}]}' | field id)
offer=$(call POST /offers "$mina" '{"title": "봄 행사", "months": 24,
  "plan": {"name": "5G 스탠다드", "monthly_fee": 75000},
  "device": {"name": "갤럭시 S27", "price": 1000000, "installments": 24, "annual_percent": 5.9},
  "discounts": ["'$family'"], "headlines": [{"payment_in_month": 1}]}')

call POST "/offers/$(echo "$offer" | field id)/release" "$boss" \
  '{"fingerprint": "'$(echo "$offer" | field fingerprint)'"}' > /dev/null
curl -s 127.0.0.1:8080/published/banner
```

It prints this on one line, with another `id`:

```json
{"items": [{"id": "066484e2354ec8519aea291117f77053", "editions": [{
  "headline": {"payment_in_month": 1},
  "text": "갤럭시 S27 월 109,276원",
  "price": 109276,
  "fine_print": "5G 스탠다드(월 75,000원), 24개월 할부(연 5.9%) 기준. 가족 3회선 결합 시."
}]}]}
```

That advertises a Galaxy S27 at 109,276 won a month. The fine print gives the plan, the installments and the three family lines that this price needs.

## From a discount to a store
### 1. Give the staff their roles
Anyone may join with a `name` and a `password`, and gets a `token` to send as a bearer token. They have the role `no_access` until an admin makes them a `marketer`, a `reviewer` or an `admin`. **An admin's role can't be lowered,** even by another admin, so an admin who leaves can go on releasing offers.

`PUT /password` takes `old_password` and `new_password`. Its reply is a login's, with a new `token`, and all of that member's earlier tokens stop working. A wrong old password gets 403 `bad_password`, and a new one that joining would refuse gets 400 `bad_password`. A refusal changes nothing.

### 2. Approve the sentences
No wording comes built in, so a reviewer approves each sentence with `POST /sentences`. A sentence is used only in its `formats`. It `covers` one or more kinds of condition, and its `text` has each of their placeholders exactly once.

| Kind | Placeholders | An edition needs it if |
|-|-|-|
| `plan` | `{plan}` `{plan_fee}` | Always |
| `installments` | `{installments}` `{annual_percent}` | The offer has a device |
| `contract_months` | `{contract_months}` | A discount that it relies on requires that |
| `family_lines` | `{family_lines}` | The same |
| `card` | `{card}` `{card_spend}` | The same |
| `autopay`, `number_transfer`, `trade_in` | | The same |
| `min_age` | `{min_age}` | The same |
| `max_age` | `{max_age}` | The same |
| `add_on` | `{add_on}` `{add_on_fee}` `{add_on_months}` | The same |
| `discount_period` | `{discount}` `{discount_months}` | Such a discount has `months`. On the banner or shelf card of a `total` or a `device_price`, only if they're fewer than the offer's |
| `price_period` | `{first_month}` `{last_month}` `{highest_payment}` | Some month of the offer costs more than the headline's month |
| `deadline` | `{last_day}` | Such a discount has a last day |

### 3. Enter the discounts
A discount takes something off the plan's fee or the device's price, for a customer who meets its requirements. A marketer enters it in the catalog with `POST /discounts`, and any number of offers can then use it.

Its `benefit` is `{"won_off_plan": 10000}`, `{"percent_off_plan": 25}` or `{"won_off_device": 300000}`. With `"months": 6`, a plan discount is only on the first six bills. With `"last_day": "2027-03-31"`, a discount closes at the end of that day in Korea. Its `requires` lists any of these:

| Requirement | The customer has to |
|-|-|
| `{"family_lines": 3}` | Bundle that many family lines |
| `{"contract_months": 24}` | Sign a contract for that long |
| `{"card": {"name": "신한카드", "monthly_spend": 300000}}` | Spend that much on the card each month |
| `"autopay"`, `"number_transfer"`, `"trade_in"` | Pay automatically, bring their number, or trade in a device |
| `{"min_age": 19}`, `{"max_age": 34}` | Be at least, or at most, that old at sign-up. An age is from 0 to 120 |
| `{"add_on": {"name": "폰케어", "monthly_fee": 6000, "months": 3}}` | Pay for that service on the first `months` bills |

What a discount goes with can be limited by `plans` and `devices` (1 to 50 names each), `min_plan_fee` (won, before discounts) and `groups` (1 to 10 names). Two discounts that share a group can't be in one offer. A discount with none of these limits goes with anything, so the reviewer still has to check it. The limits add no fine print, and stores never see them.

Two names are of one card, plan, device, group or add-on if they differ only in their spaces, in case, or in whether their letters are typed whole or in parts. They're saved and printed as typed. **Any other spelling is another name,** so "선택약정" conflicts with "선택 약정" but not with "선택-약정". **A discount that's entered twice with no group comes off twice.** Only the reviewer can catch those.

### 4. Draft an offer
A marketer sends `POST /offers` a `title`, the offer's `months`, a `plan`, any `device`, the ids of its `discounts`, and its `headlines`. A headline is `{"payment_in_month": 1}`, `"total"` or `"device_price"`, and the service writes its words and its price. The reply has the monthly bills, and each edition's conditions and `fine_print`, or why it's `withheld`.

A draft that breaks its discounts' terms gets 422 and isn't saved. The `message` names the discount or the pair at fault, and says what to change.

| `error` | When |
|-|-|
| `plan_not_eligible` | The plan isn't one of `plans`, or its fee is under `min_plan_fee` |
| `device_not_eligible` | The offer has no device that's one of `devices` |
| `discounts_conflict` | Two discounts share a group |
| `no_age_qualifies` | A `min_age` is above a `max_age` |
| `add_on_fees_differ` | One add-on has two fees |
| `add_on_outlasts_offer` | An add-on has more months than the offer |

The fine print is the shortest that discloses every condition and gives each add-on once. Other conditions may be repeated. It may take 160 columns on a banner, 480 on a shelf card and 4,000 in a listing. Only ASCII counts as one column, so ※ takes two, as Hangul does. That overcounts some characters, such as é, and may withhold an edition that would have fit. A withheld edition gives one of these reasons:

| `reason` | When |
|-|-|
| `no_sentence` | No sentence can be used for the `kinds` that it lists |
| `repeats_add_on` | Every condition has a sentence, but every wording would repeat an add-on |
| `too_long` | The shortest wording's `columns` are more than the `space` |

A listing or a `payment_in_month` headline always says how long each of its discounts lasts, whether that's fewer months than the offer's, as many, or more. A `highest_payment` also counts every bill after the offer's months, when the installments are over and each discount runs for its own months. A price that only rises after the offer has no `price_period`.

Every bill of an offer with add-ons has `add_ons`, the sum of that month's fees. An add-on is taken to be canceled after its months. Its fees count in the payments and the total, but not in the device's price, and no discount comes off them. So a `payment_in_month` or `total` edition relies on every discount that requires an add-on, even one that doesn't lower its price. An add-on that's required several times is billed once, for the most months. An edition prints it once, with the most months of the discounts that it relies on, spelled as in the first that asks for those.

### 5. Release it
A reviewer reads the offer with `GET /offers/:id`, and sends its `fingerprint` to `POST /offers/:id/release`. The fingerprint says which draft and wording they read, so the release gets 409 `changed` if either has changed since. A release publishes the editions that fit, and can be repeated while the offer is up.

A draft's `drafted_by` is whoever last changed its terms, and they get 403 `own_draft` if they release it. A save that changes nothing, or only the title, leaves that as it was.

Stores fetch the released editions from `GET /published/:format`, without signing in. The `last_day` that they get with an offer is the earliest of its discounts' days as they are now.

### 6. Change it, or take it down
An offer comes down as soon as any of its discounts closes, whether by its last day or by `POST /discounts/:id/close`. All of its editions come down, even those whose headline didn't need that discount. Withdrawing a sentence takes down just the editions that use it.

To edit a released offer, a marketer first takes it down with `DELETE /offers/:id/release`. Every fingerprint that was read before that gets 409 `changed`, so a reviewer has to read the offer again. Taking down an offer that has no release changes nothing.

A discount's last day is the only one of its terms that can be edited. Send `PUT /discounts/:id/last_day` a body such as `{"last_day": "2027-04-30"}`. The day can be moved later or earlier, or given to a discount that had none, but it can't be removed. A discount that has closed gets 409 `discount_closed`, and a day before today in Korea gets 422 `day_has_passed`. Drafts print the new day at once, and keep their `drafted_by`. A released offer closes on the new day, but its wording isn't rewritten:
- After a later day, its editions stay up with the old deadline, and it's `outdated` if a release would print another.
- **After an earlier day, or a first one, stores stop getting each edition whose deadline is now too late or missing.** A reviewer has to read the offer and release it again. Editions that don't rely on that discount stay up.

Released editions keep their wording until the offer is released again or taken down. So an offer whose status is `released` has two more fields, which tell the staff when it needs their attention:
- `outdated` is true if the editions that stores get now differ from those that a release would publish now, because one is missing, extra or worded differently. It's in the whole offer, but not in `GET /offers`.
- `editions_down` counts the released editions that stores don't get now, because a sentence was withdrawn or a last day was moved. One that was withheld at the release doesn't count. It's in `GET /offers` too. It's no part of the fingerprint, and stores never see it.

## Routes
Each role includes the ones above it in this table.

| Who | Route | What it does |
|-|-|-|
| Anyone | `GET /published/:format`, `GET /published/:format/:id` | Gives what stores may show now, as a `banner`, `shelf_card` or `listing` |
| | `POST /join`, `POST /login`, `POST /logout`, `GET /healthz` | Joins, logs in or out, or checks that the service is up |
| `no_access` | `PUT /password` | Changes the caller's own password |
| `marketer` | `GET`, `POST /discounts`, `POST /discounts/:id/close` | Lists, enters or closes discounts |
| | `PUT /discounts/:id/last_day` | Moves a discount's last day |
| | `GET`, `POST /offers`, `GET`, `PUT /offers/:id` | Lists, drafts, reads or edits offers |
| | `DELETE /offers/:id/release` | Takes an offer down, so that it can be edited |
| | `GET /sentences` | Lists the approved sentences |
| `reviewer` | `POST /sentences`, `DELETE /sentences/:id` | Approves a sentence, or withdraws it |
| | `POST /offers/:id/release` | Releases the editions that fit |
| `admin` | `GET /members`, `PUT /members/:id/role` | Lists the members, or sets one's role |

A list has `items`, and `next` if there are more, which you pass as `?from=`. It gives 50 at a time, unless you pass a `limit` from 1 to 200. An error has a code in `error`, and a `message`.

## Running the service
The service listens on `HOST` (127.0.0.1) and `PORT` (8080), and keeps its data in the folder `DATA` (data). Set `HOSTS` to its public names. The first start makes the admin from `ADMIN_NAME` and `ADMIN_PASSWORD`. **`ADMIN_PASSWORD` resets nothing after that,** so change the password with `PUT /password`.

### Upgrading
Back up `DATA` first, since an earlier version may not open it afterward.

**Read each released offer after an upgrade.** What an earlier version released stays up as it was worded, even if it's wrong by today's rules, and `GET /offers` gives no sign of that.
- An offer that's `outdated` should be released again. It may understate its highest payment, or bill or print an add-on twice.
- An offer from before the spaces in names were ignored may have discounts that now clash. Reading or releasing it gets the 422 that a new draft would, so take it down and correct it.

### Going back a version
If the earlier version won't open the data, restore the backup. A version from before last days could be moved does open it, but gives stores the editions whose deadlines are now too late. So before you go back, find each offer that has `editions_down` after a move, and release it again or take it down.

### Restoring data
Data that was cut short after a crash, as an unfinished copy might be, opens without its last changes. The only sign is one line in the log about a torn write, and an offer whose discount had closed can be up again. **So check the recent closings and takedowns after any restore.** If data from a clean stop is cut short, the service refuses to start.

### Moving data
**Stop the service before you move or replace its data folder.** It goes on accepting changes for about a second after the folder is swapped, and those are lost. A discount that was closed in that second is open again after a restart.

## What's proved, and what's tested
The proofs are about prices, about which conditions an edition has, and about who gets it. Putting those conditions into sentences is checked on every call. The rest is only tested.

### Proved for every input
*Prices*
- An offer's total is the sum of its monthly payments. Each payment is whole won, and never negative. It's the plan's fee, less that month's discounts, plus that month's installment and add-ons.
- An add-on's fee is in a month's payment exactly once if any discount requires it for that month, and otherwise isn't in it.
- The device's price after discounts is repaid exactly, with interest on what's still owed. The installments are the smallest equal ones that repay it, though the last ones may be less.
- An offer has no price just when its discounts exceed the plan's fee or the device's price, or its installments, a contract or an add-on outlast it.
- In every format, a headline's price agrees with the bills that the listing shows, and its words end with that price.
- A discount's last day makes no difference to any bill, total or headline's price.

*Conditions*
- A customer who does what an edition's conditions ask, and gets just the discounts that they qualify for, is billed its price.
- The conditions name the plan and the installments. A listing's also cover every discount in the offer.
- If a discount that went into the price has a last day, the conditions give a deadline that's no later.
- They say how long such a discount lasts, if it ends before the offer does. For a monthly price or a listing, they say so whenever it ends.
- If any month of the offer costs more than a monthly price, the conditions give a `price_period`, and no month in it costs more than the price. It's as long as NOTES.md allows, going by the discounts that the edition relies on.
- A customer who does what the conditions ask gets no bill above the highest payment that they state, during the offer or after it.
- Without add-ons, that payment is exactly the highest bill with the discounts that the edition relies on. With add-ons it may be more, but no more than if every installment were as large as the first. The closer figure in NOTES.md is only tested.
- Each placeholder stands for its own name or figure.

*Discounts*
- No route removes a discount or its last day, or changes any of its other terms.
- Once a discount has closed, by hand or by its date, no route moves its day or reopens it. Dates go by the server's clock, so setting that back can reopen one.
- A move is accepted just when the discount is open and the new day hasn't ended in Korea. The discount then has that day.

*Drafts and releases*
- No route adds, changes or releases a draft that nobody could get, by the catalog. Each discount goes with its plan and device, no two share a group, each add-on has one fee, and some age qualifies for them all. The check for that refuses no other draft.
- Every headline is worked out in every format, as an edition or as withheld.
- A release is accepted just when it's of someone else's draft, its discounts are open, the fingerprint matches and some edition fits. Every edition that fits is then saved.
- No route saves a release unless each edition has one of the draft's headlines, with the draft's price, conditions and payments.
- No route lets anyone release their own draft, or changes a draft and leaves it released. A draft belongs to whoever last changed anything but its title.
- No route removes an offer's release without counting a takedown, or changes that count in any other way.

*Stores*
- No edition is picked for a store once any of the offer's discounts has closed.
- Until then, a released edition is picked just when its sentences are still approved, and its deadline isn't too late or missing for any discount that it relies on.
- Each goes out with its own headline, price and payments. The `last_day` beside them is the earliest of the offer's discounts'.
- An offer has `editions_down` just when it's `released`. That counts the released editions which aren't picked, so it's 0 just when they all are.
- Adding or editing a draft makes no difference to what a store finds by an id, or to how it's refused.

### Where the proofs stop
- A rule that says "no route" is proved of every route. The others are proved of the functions that the routes call. That a route hands them the right offer, format and time, and saves or sends their answer, is only tested. So are signing in, paging and JSON.
- They describe editions as they're made today. One that an earlier version released comes down like any other, but its price and conditions aren't worked out again.
- They're about calls that don't panic, and they trust Stet's store and libraries.

### Checked on every call
- An edition is made, and so can be released, only if each condition has a sentence, each add-on is in just one, no sentence is about a condition that doesn't apply, and the fine print fits its space.
- Each sentence has to be approved for that format at that moment, word for word, with each name and figure in its placeholder's place.
- Each change to the data is checked against its author's role, and for rewording a sentence or approving over 500.

### Only tested
The tests check these things, and nothing proves them:
- The `fine_print` which reviewers and stores get has all of the edition's sentences, uncut.
- The fingerprint changes with the draft, its wording or the count of takedowns. This is what makes a release the one that its reviewer read, and keeps an offer down after a takedown.
- An edition says no more than it has to. It gives only the strictest of two requirements, such as two spends on one card, and no earlier a deadline than it needs. A banner leaves out the discounts that it doesn't rely on.
- The search finds fine print which passes the checks above, is the shortest, and isn't withheld needlessly or for the wrong reason.
- The rest of a headline's words, each format's space and the count of columns are right.
- Malformed requests are refused, and each 422 has the right code and message.
- The right spellings count as one name, so spaces never change a price or whether discounts go together. The proofs compare names as the code does.
- A change of password shuts out the old one, and every earlier token.
- The fine print is in the right order, with the right spelling of each add-on.
- A released offer is `outdated` just when a new release would change what stores get.
- The routes which close a discount, move its last day, withdraw a sentence or take an offer down do so.
- The lists and the other routes give away no draft, and no reply to a store depends on a title.
- The service sends the right JSON, opens an earlier version's data, and survives races, crashes and disk faults.

Whether a sentence's words really mean what it `covers` is for the reviewer to judge.

## Working on the code
`stet test` runs the tests, and `stet prove` proves the claims. NOTES.md has the rules that must always hold, and the smaller rules that this page leaves out.

A draft becomes an edition in these modules of src, which are best read in this order:
1. pricing.stet works out the bills.
2. reliance.stet finds the discounts that an edition relies on.
3. headlines.stet quotes its price and its conditions.
4. fine_print.stet chooses its sentences, and editions.stet puts it together.
5. published.stet decides whether stores get it now.

The handlers are in src/routes, and src/state.stet has the rules that every change to the data has to pass. A module's own tests are beside it. The tests in src/scenes run the whole service, with a file for each subject, and share the helpers in bodies.tests, calls.tests and office.tests.
