# Reviews

## 2027-01-08, at fd4d469
One small bug. I found no wrong price, no missing condition and no way around a role.

### Bug: an edition can print one add-on twice
**Input.** Approve just these sentences, for all formats:

| `covers` | `text` |
|-|-|
| `plan`, `add_on` | {plan} 월 {plan_fee}원, {add_on} 월 {add_on_fee}원 {add_on_months}개월. |
| `deadline` | 이 혜택은 {last_day}까지 가입을 완료한 고객에게만 적용됩니다. |
| `add_on`, `deadline` | {last_day}까지 {add_on} 월 {add_on_fee}원 {add_on_months}개월 가입 시. |

Enter two discounts. Each is 5,000 off the plan, has the last day 2099-03-31, and requires `{"add_on": {"name": "폰케어", "monthly_fee": 6000, "months": 3}}`. Draft and release an offer with both: 24 months, the plan "5G" at 75,000, and `{"payment_in_month": 1}`.

**Right answer.** README.md says of an add-on that's required several times, "An edition prints it once", as its ticket did. The first two sentences do that, and fit a banner. They're what the draft has until the third is approved.

**What it did.** In all three formats, stores get "5G 월 75,000원, 폰케어 월 6,000원 3개월. 2099-03-31까지 폰케어 월 6,000원 3개월 가입 시." That can be read as two fees. The price, 71,000, rightly counts one.

### For the owner to decide
I saw each of these. All but the last follow README.md or NOTES.md, but could hurt someone.

1. **An old release can still understate the highest payment.** On test/old-data, stores get "그 외 최대 월 25,000원" for an offer whose bills reach 75,000. It's `outdated`, but `GET /offers` doesn't show that. Should such an edition come down?
2. **An earlier last day takes advertisements down with no warning** (the open question in NOTES.md). After a move from 2099-03-31 to 03-15, stores get 404 in every format. The move's reply names no offer, and `GET /offers` still says `released`. After a first last day with no `deadline` sentence approved, a new release gets 409 `nothing_fits` too.
3. **An admin who leaves can't be shut out.** Lowering the role gets 403, whether they or another admin ask.
4. **A shorter offer says less about a rise.** With 50,000 off a 75,000 plan for six months, a 7-month offer prints "최대 75,000원" beside "월 25,000원". A 6-month one gives only the plan's fee and the discount's months. Its `total` banner, "6개월 총 150,000원", doesn't say that the discount ends.
5. **A space inside a name makes another name.** The groups "선택약정" and "선택 약정" don't conflict, so a draft with both is accepted at a price that nobody could get. "폰케어" and "폰 케어" are billed twice. A discount that's entered twice with no group comes off twice, and its period is printed once. Only the reviewer can catch these.
6. **Setting the clock back reopens a discount.** In a simulation, an offer was down at 00:05 after its last day. With the clock back at 23:55 it was up, and a move then kept it up for good.
7. **A reviewer can release what they wrote, once someone else reorders its headlines.**
8. **A sentence's words aren't checked.** One reviewer can approve "." for `autopay`, and editions then count that condition as disclosed.
9. **Data that's cut short after a crash opens without its last changes.** After `kill -9`, I cut state.1 to before a discount's closing, as an unfinished copy might. The store logged one line about a torn write, and the offer was up again. After a clean stop, the same cut makes the server refuse to start. That's how Stet's store starts, so check recent closings after a restore.

### What else I tried, and found right
- 2,500 random offers (34,770 editions) against a separate model: bills, conditions, wording and withholding, and prices, periods and highest payments with every subset of the discounts that an edition leaves out. Each was released, and had its last days moved, to compare what stores get and `outdated`.
- Last days of yesterday, today, the years 0 and 9999 and leap days, and malformed ones. Midnight in Korea, in a simulation. I didn't try a move that's saved across midnight.
- Rates from 0 to 100, repeated and unknown JSON fields, and names with placeholders, quotes, emoji, split Hangul and invisible characters. A banner and a shelf card that are exactly full, and one column over. Limits on plans, devices, groups and ages.
- Strangers, `no_access`, a lowered role and a logout. Repeated idempotency keys with replies of up to 359 KB, and old fingerprints after a move or a takedown.
- 300 races of a release with an earlier day, half of them with a closing too. A restart after `kill -9`, a second server on the same data, and data behind a link.
- 500 overlapping sentences, with 120 months, 8 headlines and up to 20 discounts. A draft or a release took about 0.2 s at most.

## 2027-01-08, a second review, at 66da0cb
No new bug. I looked where the first review didn't. The code hasn't changed since, so its bug and its gaps are still open.

### For the owner to decide
I saw each of these, and the worst come first. An owner could accept any of them, but they could hurt someone.

10. **A password can't be changed.** No route does it. After a restart with a new `ADMIN_PASSWORD`, the old one still gets 200 and the new one 401, with no warning. With gap 3, whoever learns an admin's password keeps that role.
11. **A stranger can join under a name that looks like a colleague's.** "Mina" is refused beside "mina", but "mіna", with a Cyrillic і, is accepted. `GET /members` gives only an id, a name and a role, so an admin could give a new colleague's role to the wrong one.
12. **Withdrawing a sentence can take a whole offer down with little sign.** I withdrew the only `plan` sentence, and got an empty 204. Stores then got 404 in every format, while the offer was `released` with `outdated` false. Approving the same words again didn't bring it back, since that takes a new release.
13. **A save from an older copy of a draft undoes a colleague's edit.** One marketer corrected a fee from 75,000 to 85,000. Another then saved a new title on the draft as they had read it. That got 200, and the fee was 75,000 again.
14. **A banner can print a deadline that's after its offer comes down.** Take a plan discount until 2099-03-31, a device discount until 08-31, and a `device_price` headline. The banner and shelf card say "2099-08-31까지 가입 시.", while their `last_day` and the listing say 03-31. The device's price does hold until August.
15. **A last day can't be moved on a full disk.** In a simulation, an earlier day got 507, and stores kept the later deadline. Logging in, closing and taking down still worked. On a disk that refuses every write, closing and taking down got 507 too, and the offer stayed up. `/healthz` said 200 in both cases.
16. **Going back one version brings back deadlines that are too late.** After a move from 2099-03-31 to 03-15, the build at 3c20fff opens the data, and gives stores "2099-03-31까지 가입 시." Release such offers again, or take them down, before going back.
17. **Replacing the data folder while the server runs can lose a closing.** I swapped the folder for a copy, and at once closed a discount, with 200. After a restart, its offer was up again. Stet's store starts refusing writes about a second after the swap, so stop the server before moving its data.

### Where the documents say a little too much
None of these misleads a customer.
- More than the last installment can be less. 100 won over 24 months is twenty of 5 won and four of 0.
- Of equally short wordings, "the earlier approval" goes by the sentence that's printed first. With `deadline`, `plan` with `deadline`, and `plan` approved in that order, the second wins.
- A release that repeats its `idempotency-key` gets 409 `already_done`, and not its first reply, if that was over 1 MiB. It took 200 add-ons with the longest names.

### What else I tried, and found right
- 1,000 random offers that three earlier builds saved (680d866, a622693 and 3c20fff), upgraded in turn and directly. Stores' replies and the lists stayed the same, `outdated` was right, no old fingerprint undid a takedown, and each could be released again.
- A move across midnight, in a simulation. One whose body arrives too late gets 409. With a slow save, the offer is down and then up again, as NOTES.md says.
- Twenty `kill -9`s while eight callers released, closed, moved and took down. All 7,469 offers whose last change was acknowledged were rightly up or down.
- 12,000 released offers with 20 discounts each, of which nine in ten then closed. Paging gave each of the rest once, in under 0.2 s in all. A move among 64 fetching stores took 0.7 s, and held at the next fetch.
- A server at its memory limit. Stores could fetch, and closings, moves, takedowns, withdrawing a sentence, lowering a role and a restart all worked.
- Requirements in odd JSON shapes, such as `{"autopay": false}` and two in one object. Odd cursors and limits, the 501st sentence, and a rate saved again as 5.90. The widths of skin tones, lone Hangul letters, tone marks and spacing accents. README.md's example, run as written.
