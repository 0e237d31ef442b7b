// Choosing the approved sentences that disclose a list of conditions in the least space.
import json { Json }
import ./cover
import ./headlines { Condition }
import ./sentences { Disclosure, Format, Kind, Sentence, columns_of, disclosure }

// The approved sentences, by id, with the oldest first.
pub type Library = List<(Text, Sentence)>

// One sentence, filled in for the conditions that it discloses.
pub data Line { sentence_id: Text, text: Text, discloses: List<Condition> }

pub type Withheld = no_sentence(Uncovered) | repeats_add_on | too_long(Overflow)
pub data Uncovered { kinds: List<Kind> }
pub data Overflow { columns: Int, space: Int }
pub Withheld is Json { tag = :member("reason") }

// Returns the shortest fine print that discloses every condition and gives each add-on once, or
// fails with Withheld. Nothing is ever dropped or cut to make it fit.
pub fn compose(conditions: [Condition], format: Format, library: Library) -> List<Line> {
  claim if succeeds {
    discloses_all(result, conditions)
      and discloses_only(result, conditions)
      and gives_add_ons_once(result, conditions)
      and is_approved(result, format, library)
  }

  claim if succeeds { columns_of(text_of(result)) <= format.space }

  lines = propose(conditions, format, library)
  if not (discloses_all(lines, conditions)
      and discloses_only(lines, conditions)
      and gives_add_ons_once(lines, conditions)
      and is_approved(lines, format, library)) {
    panic("the search wrote words that aren't approved, or that don't match the conditions")
  }

  columns = columns_of(text_of(lines))
  if columns > format.space {
    fail Withheld.too_long(Overflow { columns, space: format.space })
  }

  lines
}

pub fn text_of(lines: [Line]) -> Text {
  // No line is dropped or cut.
  claim every line in lines { result.contains(line.text) }

  lines.map(line => line.text).join(" ")
}

// Each condition has a line that's about it, and that prints all of its names and figures.
pub fn discloses_all(lines: [Line], conditions: [Condition]) -> Bool {
  conditions.all(condition => lines.any(line => {
    line.discloses.has(condition)
      and disclosure(condition).values.all((_, value) => line.text.contains(value))
  }))
}

// No line states a condition that doesn't apply.
pub fn discloses_only(lines: [Line], conditions: [Condition]) -> Bool {
  lines.all(line => line.discloses.all(condition => conditions.has(condition)))
}

// An add-on that's in two lines reads as two fees. Other conditions may be repeated.
fn gives_add_ons_once(lines: [Line], conditions: [Condition]) -> Bool {
  conditions.all(it => {
    it is not :requirement(:add_on(_)) or lines.count(line => line.discloses.has(it)) == 1
  })
}

pub fn is_approved(lines: [Line], format: Format, library: Library) -> Bool {
  lines.all(
    line => library.any(
      ((id, sentence)) => id == line.sentence_id and line.is_from(sentence, format)
    )
  )
}

// Whether it's this sentence word for word, filled in with one condition of each kind that the
// sentence covers, and in a format that the sentence is approved for.
pub fn Line.is_from(self, sentence: Sentence, format: Format) -> Bool {
  shown = @discloses.map(condition => disclosure(condition))
  sentence.formats.has(format)
    and shown.map(it => it.kind) == sentence.covers
    and sentence.reads_as(@text, shown)
}

// The conditions of one kind, and the columns that their values take between them.
data OfKind { conditions: List<Condition>, values_columns: Int }

fn propose(conditions: [Condition], format: Format, library: Library) -> List<Line> {
  by_kind = Kind.all.map(kind => {
    alike = conditions.filter(it => disclosure(it).kind == kind)
    OfKind { values_columns: alike.sum(it => values_columns(disclosure(it))), conditions: alike }
  })

  needed = Kind.all.filter(kind => not by_kind[Int(kind)].conditions.is_empty())
  usable = library.filter(((_, sentence)) => is_usable(sentence, format, by_kind))
  kinds = needed.filter(kind => not usable.any(((_, sentence)) => sentence.covers.has(kind)))
  if not kinds.is_empty() { fail Withheld.no_sentence(Uncovered { kinds }) }

  options = usable.map(((_, sentence)) => cover.Option {
    covers: mask(sentence.covers),
    cost: printed_columns(sentence, by_kind),
  })

  wanted = mask(needed)
  chosen = cover.cheapest(wanted, options, once: wanted & mask([:add_on]))
    else fail Withheld.repeats_add_on
  chosen.flat_map(at => lines_of(usable[at].0, usable[at].1, by_kind))
}

// A sentence mustn't state a condition that doesn't apply. One that covers a single kind is
// repeated for each condition of that kind, but one that covers several is printed just once.
fn is_usable(sentence: Sentence, format: Format, by_kind: [OfKind]) -> Bool {
  sentence.formats.has(format) and sentence.covers.all(kind => {
    count = by_kind[Int(kind)].conditions.size
    count == 1 or (count > 1 and sentence.covers.size == 1)
  })
}

fn line_count(sentence: Sentence, by_kind: [OfKind]) -> Int {
  by_kind[Int(sentence.covers[0])].conditions.size
}

fn lines_of(id: Str, sentence: Sentence, by_kind: [OfKind]) -> List<Line> {
  List.filled_by(line_count(sentence, by_kind), at => {
    discloses = sentence.covers.map(kind => by_kind[Int(kind)].conditions[at])
    Line { sentence_id: id, text: sentence.fill(discloses.map(it => disclosure(it))), discloses }
  })
}

// The columns that its lines would take, with a space after each. This saves filling in the
// sentences that aren't chosen.
fn printed_columns(sentence: Sentence, by_kind: [OfKind]) -> Int {
  line_count(sentence, by_kind) * (sentence.words_columns() + 1)
    + sentence.covers.sum(kind => by_kind[Int(kind)].values_columns)
}

fn values_columns(shown: Disclosure) -> Int {
  shown.values.values().sum(value => columns_of(value))
}

fn mask(kinds: [Kind]) -> u16 {
  var bits: u16 = 0
  for kind in kinds { bits |= 1 << Int(kind) }
  bits
}
