fn at(text: Str) -> Moment { time.parse(text) else panic("that's a time") }

fn entry(last_day: time.Date?) -> CatalogEntry {
  CatalogEntry {
    discount: Discount { name: "a", benefit: :won_off_plan(1), requires: [], last_day },
  }
}

test "a discount is open to the end of its last day in Korea" {
  march = entry(time.Date.of(2027, 3, 31))
  expect march.is_open(at("2027-03-31T23:59:59.999+09:00"))
  expect not march.is_open(at("2027-04-01T00:00:00+09:00"))
}

test "a discount with no last day, or a distant one, is open until it's closed" {
  open = entry(each(none, time.Date.of(9999, 12, 31)))
  now = at("2099-01-01T00:00:00Z")
  expect open.is_open(now)
  expect not CatalogEntry { ..open, is_closed_early: true }.is_open(now)
}
