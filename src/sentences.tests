import time
import ./pricing { Device, Plan }
import ./requirements { Card }

// Prints a condition as a sentence of nothing but these placeholders would.
fn printed(text: Template, condition: Condition) -> Text {
  shown = disclosure(condition)
  Sentence { text, covers: [shown.kind], formats: [:banner] }.fill([shown])
}

test "each placeholder gets its own value" {
  plan = Plan { name: "5G", monthly_fee: 75_000 }
  device = Device { name: "S27", price: 1, installments: 36, annual_percent: 5.9 }
  card = Card { name: "신한", monthly_spend: 300_000 }
  day = time.Date { year: 2027, month: 3, day: 31 }

  expect printed(`{plan_fee}원 {plan}`, :plan(plan)) == "75,000원 5G"
  expect printed(`{installments}개월 {annual_percent}%`, :installments(device)) == "36개월 5.9%"
  expect printed(`{contract_months}`, :requirement(:contract_months(24))) == "24"
  expect printed(`{family_lines}`, :requirement(:family_lines(3))) == "3"
  expect printed(`{card} {card_spend}`, :requirement(:card(card))) == "신한 300,000"
  expect printed(`{discount} {discount_months}`, :discount_period("웰컴", 6)) == "웰컴 6"
  expect printed(`{first_month}~{last_month} {highest_payment}`, :price_period(1, 6, 86_250))
    == "1~6 86,250"
  expect printed(`{last_day}까지`, :deadline(day)) == "2027-03-31까지"
}

expect disclosure(:requirement(:autopay)).kind is :autopay
expect disclosure(:requirement(:number_transfer)).kind is :number_transfer
expect disclosure(:requirement(:trade_in)).kind is :trade_in

test "a name that looks like a placeholder isn't filled in" {
  plan = Plan { name: `{plan_fee}`, monthly_fee: 5 }
  expect printed(`{plan} {plan_fee}`, :plan(plan)) == `{plan_fee} 5`
}

test "a sentence can't cover a condition without stating its figures" {
  expect has_placeholders(`{plan} {plan_fee} {family_lines}`, [:family_lines, :plan])
  text = each(
    `{plan}`,
    `{plan} {plan}`,
    `{plan} {plan_fee} {plan_fee}`,
    `{plan} {plan_fee} {card}`,
    `{plan} {plan_fee} }`,
    `{plan} {plan_fee`,
    `{plan {plan_fee}}`,
  )
  expect not has_placeholders(text, [:plan])
}

test "any words and any name are filled in, and read back as nothing else" (
  words: [Text; 3],
  plan: Plan,
  other: Text,
) {
  [before, between, after] = words
  text = Template.of("{before}\{plan_fee}{between}\{plan}{after}") else return
  if not has_placeholders(text, [:plan]) { return }

  (sentence, shown) =
    (Sentence { text, covers: [:plan], formats: [:banner] }, [disclosure(:plan(plan))])
  expected = "{before}{plan.monthly_fee.with_commas()}{between}{plan.name}{after}"
  expect sentence.fill(shown) == expected and sentence.reads_as(expected, shown)
  expect sentence.reads_as(expected + other, shown) == other.is_empty()
}

test "only ASCII takes one column, and no other character's width is raised" {
  for code in 0..=0x10_ffff {
    c = Char.of(u32(code)) else continue
    usual = unicode.display_width("{c}")
    expect columns_of("{c}") == if code >= 128 and usual == 1 { 2 } else { usual }
  }
}

expect columns_of("※ 5G·é") == 9
expect columns_of(unicode.nfd("각é")) == 3
expect columns_of("👍🏽") == 2 and columns_of("🇰🇷") == 4
