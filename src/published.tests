import time
import ./discounts { CatalogEntry, Discount }
import ./headlines { Headline }
import ./offers { Draft, Release }
import ./pricing { Device, Plan }
import ./samples

// A day in March. There are few, so that they often tie.
type Day = Int where 1 <= it <= 4

// The last days of a plan discount that's only on the first bill, and of a device discount.
data LastDays { plan: Day?, device: Day? }

fn with_last_days(days: LastDays) -> State {
  var state = samples.state_with_library()
  for (id, discount, day) in [
    ("plan", samples.discount("a", :won_off_plan(1), months: 1), days.plan),
    ("device", samples.discount("b", :won_off_device(1)), days.device),
  ] {
    last_day = if day is some(it) { time.Date.of(2099, 3, it) } else { none }
    state.discounts.put(id, CatalogEntry { discount: Discount { ..discount, last_day } })
  }

  state
}

fn released(state: State, headline: Headline) -> Offer {
  draft = Draft {
    title: "봄",
    months: 2,
    plan: Plan { name: "5G", monthly_fee: 100 },
    device: Device { name: "S27", price: 100, installments: 1, annual_percent: 0 },
    discounts: ["plan", "device"],
    headlines: [headline],
  }

  editions = draft.preview(state.discounts, state.sentences.all().to_list()).editions_that_fit()
  Offer { draft, drafted_by: "mina", release: Release { by: "ro", editions } }
}

// Having no deadline is like having a distant one.
fn LastDays.earliest(self, of_plan: Bool, of_device: Bool) -> Int {
  min(if of_plan { @plan else 31 } else { 31 }, if of_device { @device else 31 } else { 31 })
}

test "an edition is shown just while its deadline is in time for the discounts that it relies on" (
  printed: LastDays,
  current: LastDays,
) {
  for (headline, needs_plan, needs_device) in [
    (Headline.total, true, true),
    (Headline.device_price, false, true),
    (Headline.payment_in_month(2), false, false),
  ] {
    offer = released(with_last_days(printed), headline)
    for format in Format.all {
      (of_plan, of_device) = (needs_plan or format is :listing, needs_device or format is :listing)
      is_in_time = printed.earliest(of_plan, of_device) <= current.earliest(of_plan, of_device)
      shown = editions_of(with_last_days(current), offer, format, Moment.epoch())
      expect shown.size == if is_in_time { 1 } else { 0 }
    }
  }
}
