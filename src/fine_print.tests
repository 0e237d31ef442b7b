import ./pricing { Plan }
import ./requirements { Card }
import ./samples { sentence }

const plan = Condition.plan(Plan { name: "5G", monthly_fee: 75_000 })
const family = Condition.requirement(:family_lines(3))
const autopay = Condition.requirement(:autopay)
const care = Condition.requirement(samples.add_on("폰케어", 6_000, 3))

fn banner(conditions: [Condition], approved: [Sentence]) -> Text {
  text_of(compose(conditions, :banner, samples.library_of(approved)))
}

test "a combined sentence is used only if it's shorter, and all of it applies" {
  apart = [
    sentence(`가족 {family_lines}회선 결합 시.`, [:family_lines]),
    sentence("자동이체 시.", [:autopay]),
  ]
  short = sentence(`{family_lines}회선·자동이체 시.`, [:family_lines, :autopay])
  long = sentence(`가족 {family_lines}회선을 결합하고 자동이체를 신청한 경우.`, [
    :family_lines,
    :autopay,
  ])

  expect banner([autopay, family], apart + [short]) == "3회선·자동이체 시."
  expect banner([autopay, family], apart + [long]) == "가족 3회선 결합 시. 자동이체 시."
  expect banner([family], apart + [short]) == "가족 3회선 결합 시."
}

test "the shortest is measured with its values, and the spaces between sentences" {
  both = sentence(`{plan} {plan_fee} ab`, [:plan, :autopay])
  alone = [sentence(`{plan} {plan_fee}`, [:plan]), sentence("cd", [:autopay])]
  expect banner([plan, autopay], [both] + alone) == "5G 75,000 ab"

  // These two overlap, so they have fewer words but print the plan twice.
  overlapping = [
    sentence(`{plan}{plan_fee}a`, [:plan, :autopay]),
    sentence(`{plan}{plan_fee}{family_lines}`, [:plan, :family_lines]),
  ]
  expect banner(
    [plan, autopay, family],
    overlapping + [sentence(`{family_lines} lines`, [:family_lines])],
  ) == "5G75,000a 3 lines"
}

test "a sentence is repeated for each condition of its kind, unless it's a combined one" {
  periods = [Condition.discount_period("웰컴", 6), Condition.discount_period("학생", 12)]
  single = sentence(`{discount} {discount_months}개월.`, [:discount_period])
  combined = sentence(`{discount}{discount_months}`, [:discount_period, :autopay])

  expect banner(periods, [single]) == "웰컴 6개월. 학생 12개월."
  expect banner(periods + [autopay], [single, combined]) fails Withheld.no_sentence(Uncovered {
    kinds: [:autopay],
  })
}

test "another condition may be repeated, even beside an add-on" {
  approved = [
    sentence(`{plan} {plan_fee} {add_on} {add_on_fee} {add_on_months}`, [:plan, :add_on]),
    sentence(`{plan} 월 {plan_fee}원 자동이체 시.`, [:plan, :autopay]),
  ]
  expect banner([plan, autopay, care], approved)
    == "5G 75,000 폰케어 6,000 3 5G 월 75,000원 자동이체 시."
}

test "a sentence is only used in the formats that it's approved for" {
  terse = Sentence { text: "자동이체.", covers: [:autopay], formats: [:banner] }
  library = samples.library_of([terse])
  expect text_of(compose([autopay], :banner, library)) == "자동이체."
  expect compose([autopay], :listing, library) fails Withheld.no_sentence(Uncovered {
    kinds: [:autopay],
  })
}

test "fine print may fill its space exactly, where Hangul is twice as wide" {
  full = "가".repeat(80)
  expect banner([autopay], [sentence(full, [:autopay])]) == full
  expect banner([autopay], [sentence("{full}.", [:autopay])]) fails Withheld.too_long(Overflow {
    columns: 161,
    space: 160,
  })
}

test "※ takes two columns of the space" {
  marked = `{plan} {plan_fee}` + "※".repeat(75)
  expect banner([plan], [sentence(marked, [:plan])]) succeeds
  expect banner([plan], [sentence("{marked}※", [:plan])]) fails Withheld.too_long(Overflow {
    columns: 161,
    space: 160,
  })
}

test "※ counts as two in choosing the shortest, whether it's in a sentence or a name" {
  expect banner([autopay], [sentence("※※", [:autopay]), sentence("abc", [:autopay])]) == "abc"

  marked = Condition.plan(Plan { name: "※※※", monthly_fee: 0 })
  approved = [
    sentence(`{plan}{plan_fee}`, [:plan, :autopay]),
    sentence(`{plan}{plan_fee}{family_lines}`, [:plan, :family_lines]),
    sentence(`{family_lines} lines`, [:family_lines]),
  ]
  expect banner([marked, autopay, family], approved) == "※※※0 3 lines"
}

test "each format has the space that the owner gave it" {
  (format, space) = each((Format.banner, 160), (Format.shelf_card, 480), (Format.listing, 4_000))
  library = samples.library_of([sentence(`{discount}{discount_months}`, [:discount_period])])

  // Each of these takes 40 columns with the space after it, and so does the last without one.
  filler = List.filled_by(space / 40 - 1, at => Condition.discount_period(at.zero_pad(38), 1))
  expect text_of(
    compose(filler + [Condition.discount_period("a".repeat(39), 1)], format, library)
  ).size == space
  expect compose(
    filler + [Condition.discount_period("a".repeat(40), 1)],
    format,
    library,
  ) fails Withheld.too_long(_)
}

// `kinds` has a bit for each of `topics`. The last of those never applies.
type TopicBits = Int where 1 <= it <= 15
type Padding = Int where 1 <= it <= 60

// Each takes two columns.
table Filler     | text: Str {
  letters        | "ab"
  syllable       | "가"
  reference_mark | "※"
}

data Wording { kinds: TopicBits, padding: Padding, filler: Filler, is_for_listing: Bool }

// Each kind, with its placeholders and the columns that their values take.
fn topics(has_add_on: Bool) -> List<(Kind, Text, Int)> {
  [
    (:plan, `{plan}{plan_fee}`, 8),
    if has_add_on {
      (:add_on, `{add_on}{add_on_fee}{add_on_months}`, 12)
    } else {
      (:family_lines, `{family_lines}`, 1)
    },
    (:autopay, "", 0),
    (:trade_in, "", 0),
  ]
}

// A set of sentences, with its kinds as bits, and how many of them give the add-on.
data Choice { kinds: Int, columns: Int, add_ons: Int }

test "fine print is the shortest that gives an add-on once, and is withheld only if none fits" (
  drawn: [Wording; 6],
) {
  for has_add_on in [false, true] {
    for format in [Format.banner, :shelf_card] { expect_shortest(drawn, has_add_on, format) }
  }
}

fn expect_shortest(drawn: [Wording], has_add_on: Bool, format: Format) {
  // `choices` has every set of the format's sentences.
  var approved = List<Sentence>()
  var choices: List<Choice> = [Choice { kinds: 0, columns: -1, add_ons: 0 }]
  for it in drawn {
    var text = it.filler.text.repeat(it.padding), columns = 2 * it.padding
    var covers = List<Kind>()
    for bit, (kind, placeholders, values_columns) in topics(has_add_on) {
      if ((it.kinds >> bit) & 1) == 0 { continue }
      text.add(placeholders)
      covers.push(kind)
      columns += values_columns
    }

    approved.push(Sentence {
      text,
      covers,
      formats: [if it.is_for_listing { :listing } else { format }],
    })

    if not it.is_for_listing {
      choices.append(choices.map(others => Choice {
        kinds: others.kinds | it.kinds,
        columns: others.columns + 1 + columns,
        add_ons: others.add_ons + text.count(`{add_on}`),
      }))
    }
  }

  conditions = [plan, if has_add_on { care } else { family }, autopay]
  library = samples.library_of(approved)
  complete = choices.filter(it => it.kinds == 0b111)
  match complete.filter(it => it.add_ons <= 1).map(it => it.columns).min() {
    none if complete.is_empty() =>
      expect compose(conditions, format, library) fails Withheld.no_sentence(_)
    none => expect compose(conditions, format, library) fails Withheld.repeats_add_on
    some(least) if least <= format.space => {
      printed = text_of(compose(conditions, format, library))
      expect columns_of(printed) == least
        and printed.count("폰케어") == if has_add_on { 1 } else { 0 }
    }
    some(least) => expect compose(conditions, format, library) fails Withheld.too_long(over)
      and over.columns == least
  }
}

test "a line discloses a condition only if it's about it, and prints its figures" {
  expect discloses_all([Line { sentence_id: "a", text: "3회선", discloses: [family] }], [family])
  expect not discloses_all(
    [Line { sentence_id: "a", text: "2회선", discloses: [family] }],
    [family],
  )
  expect not discloses_all([Line { sentence_id: "a", text: "3회선", discloses: [plan] }], [family])
}

// Whether a line with this text passes as the sentence's.
fn passes(approved: Sentence, text: Str, discloses: List<Condition>) -> Bool {
  is_approved([Line { sentence_id: "0", text, discloses }], :banner, samples.library_of([approved]))
}

test "a line has each figure whole, and in its own place" {
  approved = sentence(`{family_lines}회선, {card} {card_spend}원.`, [:family_lines, :card])
  card = Condition.requirement(:card(Card { name: "신한", monthly_spend: 300_000 }))
  expect passes(approved, "3회선, 신한 300,000원.", [family, card])

  text = each(
    "2회선, 신한 300,000원.",
    "회선, 신한 300,000원.",
    "13회선, 신한 300,000원.",
    "3회선, 신한 1,300,000원.",
    "300,000회선, 신한 3원.",
  )
  expect not passes(approved, text, [family, card])
}

test "a sentence with no placeholders is printed word for word" {
  approved = sentence("자동이체 시.", [:autopay])
  expect passes(approved, "자동이체 시.", [autopay])
  expect not passes(
    approved,
    each("", "조건 없음.", "자동이체", "자동이체 시. 무료!", "비자동이체 시."),
    [autopay],
  )
}

test "a line discloses just what its sentence covers" {
  approved = sentence(`{family_lines}회선.`, [:family_lines])
  thirty = Condition.requirement(:family_lines(30))
  expect passes(approved, "30회선.", [thirty])
  expect not passes(approved, "30회선.", [thirty, each(family, autopay)])
  expect not passes(sentence("자동이체·반납 시.", [:autopay, :trade_in]), "자동이체·반납 시.", [
    autopay,
  ])
}

test "a line needs its own sentence, in its format, and a condition that applies" {
  line = Line { sentence_id: "0", text: "자동이체.", discloses: [autopay] }
  library =
    samples.library_of([Sentence { text: line.text, covers: [:autopay], formats: [:banner] }])
  expect is_approved([line], :banner, library) and not is_approved([line], :listing, library)
  expect not is_approved([line, Line { ..line, sentence_id: "1" }], :banner, library)
  expect discloses_only([line], [plan, autopay]) and not discloses_only([line], [plan])
}
