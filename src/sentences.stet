// Legal sentences. Each is a template that covers some kinds of condition, and has a placeholder
// for every figure and name in them.
import json { Json }
import unicode
import ./headlines { Condition }
import ./legibility { is_legible }
import ./values { is_distinct }

// `space` is for the fine print alone, in columns.
pub table Format | space: Int {
  banner         | 160
  shelf_card     | 480
  listing        | 4_000
}

pub Format is Json

// Korean fonts often print ※ and the like as wide as Hangul, so only ASCII counts as one column.
pub fn columns_of(text: Str) -> Int {
  claim result >= unicode.display_width(text)

  var columns = unicode.display_width(text)
  for c in text.chars {
    if c > '\u{7f}' and unicode.char_width(c) == 1 { columns += 1 }
  }

  columns
}

// The fine print comes in this order.
pub type Kind =
  | plan
  | installments
  | contract_months
  | family_lines
  | card
  | autopay
  | number_transfer
  | trade_in
  | min_age
  | max_age
  | add_on
  | discount_period
  | price_period
  | deadline

fn Kind.placeholders(self) -> List<Text> {
  match self {
    :plan => ["plan", "plan_fee"]
    :installments => ["installments", "annual_percent"]
    :contract_months => ["contract_months"]
    :family_lines => ["family_lines"]
    :card => ["card", "card_spend"]
    :autopay | :number_transfer | :trade_in => []
    :min_age => ["min_age"]
    :max_age => ["max_age"]
    :add_on => ["add_on", "add_on_fee", "add_on_months"]
    :discount_period => ["discount", "discount_months"]
    :price_period => ["first_month", "last_month", "highest_payment"]
    :deadline => ["last_day"]
  }
}

// A condition as it's printed, with a value for each of its kind's placeholders.
pub data Disclosure { kind: Kind, values: Map<Text, Text> }
pub Disclosure is Json

pub fn disclosure(condition: Condition) -> Disclosure {
  claim gives_figures(result, condition)

  match condition {
    :plan(plan) => with_values(:plan, [plan.name, plan.monthly_fee.with_commas()])
    :installments(device) => {
      percent = device.annual_percent.text().without_trailing_zeros()
      with_values(:installments, ["{device.installments}", "{percent}"])
    }
    :requirement(:contract_months(months)) => with_values(:contract_months, ["{months}"])
    :requirement(:family_lines(lines)) => with_values(:family_lines, ["{lines}"])
    :requirement(:card(card)) => with_values(:card, [card.name, card.monthly_spend.with_commas()])
    :requirement(:autopay) => with_values(:autopay, [])
    :requirement(:number_transfer) => with_values(:number_transfer, [])
    :requirement(:trade_in) => with_values(:trade_in, [])
    :requirement(:min_age(age)) => with_values(:min_age, ["{age}"])
    :requirement(:max_age(age)) => with_values(:max_age, ["{age}"])
    :requirement(:add_on(it)) =>
      with_values(:add_on, [it.name, it.monthly_fee.with_commas(), "{it.months}"])
    :discount_period(name, months) => with_values(:discount_period, [name, "{months}"])
    :price_period(first, last, highest) =>
      with_values(:price_period, ["{first}", "{last}", highest.with_commas()])
    :deadline(day) => with_values(:deadline, ["{day}"])
  }
}

// What each placeholder stands for.
spec fn gives_figures(shown: Disclosure, condition: Condition) -> Bool {
  (kind, values) = (shown.kind, shown.values)
  match condition {
    :plan(plan) => kind is :plan
      and values.get("plan") == plan.name
      and values.get("plan_fee") == plan.monthly_fee.with_commas()
    :installments(device) => kind is :installments
      and values.get("installments") == "{device.installments}"
      and values.get("annual_percent") == "{device.annual_percent.text().without_trailing_zeros()}"
    :requirement(:contract_months(months)) =>
      kind is :contract_months and values.get("contract_months") == "{months}"
    :requirement(:family_lines(lines)) =>
      kind is :family_lines and values.get("family_lines") == "{lines}"
    :requirement(:card(card)) => kind is :card
      and values.get("card") == card.name
      and values.get("card_spend") == card.monthly_spend.with_commas()
    :requirement(:autopay) => kind is :autopay
    :requirement(:number_transfer) => kind is :number_transfer
    :requirement(:trade_in) => kind is :trade_in
    :requirement(:min_age(age)) => kind is :min_age and values.get("min_age") == "{age}"
    :requirement(:max_age(age)) => kind is :max_age and values.get("max_age") == "{age}"
    :requirement(:add_on(add_on)) => kind is :add_on
      and values.get("add_on") == add_on.name
      and values.get("add_on_fee") == add_on.monthly_fee.with_commas()
      and values.get("add_on_months") == "{add_on.months}"
    :discount_period(name, months) => kind is :discount_period
      and values.get("discount") == name
      and values.get("discount_months") == "{months}"
    :price_period(first, last, highest) => kind is :price_period
      and values.get("first_month") == "{first}"
      and values.get("last_month") == "{last}"
      and values.get("highest_payment") == highest.with_commas()
    :deadline(day) => kind is :deadline and values.get("last_day") == "{day}"
  }
}

fn with_values(kind: Kind, values: [Text]) -> Disclosure {
  require values.size == kind.placeholders().size

  var named = Map<Text, Text>()
  for at, name in kind.placeholders() { named[name] = values[at] }
  Disclosure { kind, values: named }
}

// This type only refuses some invisible characters, so a route that takes one must also call
// `legibility.refuse_blanks`.
pub type Template = Text
  where it.char_count() <= 500 and is_legible(it), "must be 1 to 500 visible characters on one line"

pub type Kinds = List<Kind>
  where 1 <= it.size <= Kind.all.size and is_distinct(it), "must list one or more, each once"

pub type Formats = List<Format>
  where 1 <= it.size <= Format.all.size and is_distinct(it), "must list one or more, each once"

// `formats` lets a terse wording be approved for a banner without its being used in a listing.
pub data Sentence { text: Template, covers: Kinds, formats: Formats }
  where has_placeholders(text, covers),
    "must have each placeholder of what it covers once, and no other"

pub Sentence is Json

fn has_placeholders(text: Str, covers: [Kind]) -> Bool {
  names = covers.flat_map(kind => kind.placeholders())
  text.count("\{") == names.size
    and text.count("}") == names.size
    and names.all(name => text.contains("\{{name}}"))
}

// Fills in the placeholders in one pass, so a name that looks like one is printed as it is.
fn Sentence.filled_by(self, value_of: fn(Str) -> Text) -> Text {
  var filled = ""
  for part in @text.split('{') {
    match part.cut('}') {
      (name, some(words)) => filled.add("{value_of(name)}{words}")
      (words, none) => filled.add(words)
    }
  }

  filled
}

// Takes one disclosure of each kind that the sentence covers.
pub fn Sentence.fill(self, disclosures: [Disclosure]) -> Text {
  @filled_by(name => {
    disclosures.filter_map(it => it.values.get(name)).first()
      else panic("each placeholder belongs to a kind that the sentence covers")
  })
}

// Whether the text is exactly this sentence, with each value in its placeholder's place. This
// checks what `fill` wrote, so it shares no code with it.
pub fn Sentence.reads_as(self, text: Str, disclosures: [Disclosure]) -> Bool {
  claim result == (filled_in(@text, disclosures) == some(text.bytes))

  var template = @text[..], unread = text
  loop {
    invariant (filled_in(@text, disclosures) == some(text.bytes))
      == (filled_in(template, disclosures) == some(unread.bytes))

    (words, some(from_name)) = template.cut('{') else return unread == template
    (name, some(rest)) = from_name.cut('}') else return false
    value = value_named(name, disclosures) else return false
    start = words + value
    prove if filled_in(template, disclosures) == some(unread.bytes) {
      start.size <= unread.size and unread.bytes[..start.size] == start.bytes
    }

    unread = unread.strip_prefix(start) else return false
    template = rest
  }
}

fn value_named(name: Str, disclosures: [Disclosure]) -> Text? {
  (try disclosures.first_where(it => it.values.has(name))).values.get(name)
}

// It's none if a placeholder isn't closed, or has no value.
spec fn filled_in(template: Str, disclosures: [Disclosure]) -> [u8]? {
  decreases template.size

  (words, some(from_name)) = template.cut('{') else return template.bytes
  (name, some(rest)) = from_name.cut('}') else return none
  words + (try value_named(name, disclosures)).bytes + try filled_in(rest, disclosures)
}

// The columns that its own words take, without any values.
pub fn Sentence.words_columns(self) -> Int { columns_of(@filled_by(_ => "")) }
