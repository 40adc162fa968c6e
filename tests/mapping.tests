// Compares every position and span of a version with a slow rule that's written from README.md, and
// maps between documents. The rule builds on the marks, and on mapping positions to and from the
// source, which other tests check.

import reviewmarks { Decision, Document, Lean, Span, Version, View, parse_lenient }
import ./composing { Stroke, compose }

// Some of these need a separator once a mark between them is settled.
const scraps: List<Text> = ["a", "é", `{`, "++", `{>><<}`, `{>>b<<}`, `{>>@c<<}`]

// The tokens of each mark, with replacements as the commonest.
const shapes: List<List<Text>> = [
  [`{~~`, "~>", `~~}`],
  [`{~~`, `~>d~~}`],
  [`{~~e~>`, `~~}`],
  [`{~~f~>g~~}`],
  [`{++`, `++}`],
  [`{--`, `--}`],
  [`{==`, `==}`],
]

type Scrap = Int where 0 <= it < scraps.size
type Shape = Int where 0 <= it < shapes.size
type Step = scrap(Scrap) | open(Shape) | close

// Trying every span against every mark takes cubic time.
type Steps = List<Step> where it.size <= 16
type Picks = List<(u8, Decision)> where it.size <= 6

fn source_of(steps: [Step]) -> Text {
  compose(steps.map(step => match step {
    :scrap(index) => Stroke.text(scraps[index])
    :open(index) => Stroke.open(shapes[index])
    :close => Stroke.close
  }))
}

fn reviewed(source: Str, picks: Picks) -> Document {
  var document = parse_lenient(source)
  if document.marks().is_empty() { return document }
  for (pick, decision) in picks {
    id = Int(pick) % document.marks().size
    if document.status(id) == :pending { document.settle(id, decision) }
  }

  document
}

// A replacement of which a version has only one side, and where it has any text of that side.
type Side { is_new: Bool, text: Span? }

fn only_side(document: Document, view: View, id: Int) -> Side? {
  :replacement(removed, added) = document.marks()[id].body else return none
  is_pending = document.status(id) == :pending
  if view == :source or (view == :marked and is_pending) { return none }

  is_new = (view != :original and document.status(id) == :settled(:accept))
    or (view == :revised and is_pending)
  typed = if is_new { added } else { removed }
  source = document.version(:source)
  text = by_ends(source, typed, source, document.version(view))
  Side { is_new, text: if text.is_empty() { none } else { text } }
}

// The source has both sides of each replacement, so no position that goes through it changes sides.
fn through(source: Version, from: Version, at: Size, target: Version, lean: Lean) -> Size {
  in_source = from.map_position(at, source, lean) else panic("a position")
  source.map_position(in_source, target, lean) else panic("a position")
}

// Returns what the target has between a span's first and last characters.
fn by_ends(from: Version, span: Span, source: Version, target: Version) -> Span {
  end = through(source, from, span.end, target, :left)
  Span { start: min(through(source, from, span.start, target, :right), end), end }
}

// Pairs one version's text of each replacement with another's, if they have opposite sides.
fn swaps_of(
  first: Document,
  from_view: View,
  second: Document,
  to_view: View,
) -> List<(Span, Span)> {
  var swaps = List<(Span, Span)>()
  for id, _ in first.marks() {
    own = only_side(first, from_view, id) else continue
    other = only_side(second, to_view, id) else continue
    if own.is_new != other.is_new {
      swaps.push((own.text else continue, other.text else continue))
    }
  }

  swaps
}

fn expect_positions_map(first: Document, from_view: View, second: Document, to_view: View) {
  swaps = swaps_of(first, from_view, second, to_view)
  source = first.version(:source)
  from = first.version(from_view)
  target = second.version(to_view)
  for at in 0..=from.text.size {
    if not from.text.is_boundary(at) { continue }
    for lean in Lean.all {
      // A position in a separator goes with the character that it leans toward.
      place = through(source, from, at, from, lean)
      var expected = through(source, from, at, target, lean)
      for (own, other) in swaps {
        if lean == :right and place == own.start { expected = other.start }
        if lean == :left and place == own.end { expected = other.end }
      }

      expect from.map_position(at, target, lean) == expected
      if lean == :left {
        expect from.map_span(Span.empty_at(at), target) == Span.empty_at(expected)
      }
    }
  }
}

test "just the positions at the ends of a side go to the ends of the other" (
  steps: Steps,
  first_picks: Picks,
  second_picks: Picks,
) {
  source = source_of(steps)
  first = reviewed(source, first_picks)
  second = reviewed(source, second_picks)
  for from_view in View.all {
    for to_view in View.all { expect_positions_map(first, from_view, second, to_view) }
  }
}

// The empty spans are tried with the positions.
fn expect_spans_map(first: Document, from_view: View, second: Document, to_view: View) {
  swaps = swaps_of(first, from_view, second, to_view)
  source = first.version(:source)
  from = first.version(from_view)
  target = second.version(to_view)
  for start in 0..from.text.size {
    for end in start + 1..=from.text.size {
      span = Span { start, end }
      if not span.fits(from.text) { continue }

      var expected = by_ends(from, span, source, target)
      for (own, other) in swaps {
        if own.start < start or own.end > end { continue }
        expected = if expected.is_empty() {
          other
        } else {
          Span { start: min(expected.start, other.start), end: max(expected.end, other.end) }
        }
      }

      expect from.map_span(span, target) == expected
    }
  }
}

test "a span takes in the other side of just the replacements that it has a whole side of" (
  steps: Steps,
  first_picks: Picks,
  second_picks: Picks,
) {
  source = source_of(steps)
  first = reviewed(source, first_picks)
  second = reviewed(source, second_picks)
  for from_view in View.all {
    for to_view in View.all { expect_spans_map(first, from_view, second, to_view) }
  }
}

// How a text may have changed before it's parsed again.
type Edit = unchanged | saved | overwritten(u8, Scrap) | swapped(u8, u8) | extended(Scrap)

fn edited(document: Document, change: Edit) -> Text {
  var chars = document.source.char_list().map(c => "{c}")
  if chars.is_empty() { chars.push("") }
  match change {
    :unchanged => {}
    :saved => return document.text(:marked)
    :overwritten(at, index) => chars[Int(at) % chars.size] = scraps[index]
    :swapped(a, b) => chars.swap(Int(a) % chars.size, Int(b) % chars.size)
    :extended(index) => chars.push(scraps[index])
  }

  chars.join("")
}

test "two documents map to each other just if they were parsed from the same text" (
  steps: Steps,
  first_picks: Picks,
  change: Edit,
  second_picks: Picks,
  lean: Lean,
) {
  first = reviewed(source_of(steps), first_picks)
  second = reviewed(edited(first, change), second_picks)
  for from in View.all.map(view => first.version(view)) {
    for target in View.all.map(view => second.version(view)) {
      for at in 0..=from.text.size {
        has_answer = first.source == second.source and from.text.is_boundary(at)
        expect (from.map_position(at, target, lean) is not none) == has_answer
        expect (from.map_span(Span { start: 0, end: at }, target) is not none) == has_answer
      }
    }
  }
}

test "a long text doesn't map to one that differs in any single byte" {
  source = "a".repeat(1000)
  from = parse_lenient(source).version(:source)
  for at in 0..source.size {
    other = parse_lenient("{source[..at]}b{source[at + 1..]}")
    expect from.map_position(0, other.version(:source)) is none
  }
}
