// Tries texts that are made of little but tokens and their characters, whole or broken.

import reviewmarks { Decision, Document, Kind, Lean, View, parse_lenient }
import ./composing { Stroke, compose, tokens_of }
import ./helpers { describe_pending, marked_after, pending_ids }

const scraps: List<Text> = [
  `{`,
  `}`,
  "+",
  "-",
  "~",
  "=",
  ">",
  "<",
  "++",
  "--",
  "~>",
  " ",
  "\n",
  "é",
  "@a",
  `{>><<}`,
  `{++`,
  `++}`,
  `{--`,
  `--}`,
  `{~~`,
  `~~}`,
  `{==`,
  `==}`,
  `{>>`,
  `<<}`,
  `{>>@a<<}`,
  `{>>b<<}`,
  `{>><<}{>>c<<}`,
]

type Scrap = Int where 0 <= it < scraps.size
type Step = scrap(Scrap) | open(Kind) | close

// Writes the scraps inside marks that are properly nested, though the scraps may break them.
fn source_of(steps: [Step]) -> Text {
  compose(steps.map(step => match step {
    :scrap(index) => Stroke.text(scraps[index])
    :open(kind) => Stroke.open(tokens_of(kind))
    :close => Stroke.close
  }))
}

fn reread(document: Document) -> Document { parse_lenient(document.text(:marked)) }

fn expect_same_when_reread(document: Document) {
  again = reread(document)
  expect describe_pending(again) == describe_pending(document)
  expect again.text(:original) == document.text(:current)
  expect again.text(:revised) == document.text(:revised)
  expect again.text(:marked) == again.source
  expect again.problems.size <= document.problems.size
  expect unclosed_marks(again) == unclosed_marks(document)
  expect_no_spare_separator_before_a_comment(again)
  expect_no_spare_separator_after_a_deletion(again)
}

fn expect_no_spare_separator_after_a_deletion(document: Document) {
  for mark in document.marks() {
    if mark.body is not :deletion(_) { continue }
    after = document.source[mark.span.end..].strip_prefix(`{>><<}`) else continue
    expect describe_pending(parse_lenient(document.source[..mark.span.end] + after))
      != describe_pending(document)
  }
}

fn expect_no_spare_separator_before_a_comment(document: Document) {
  for mark in document.marks() {
    if mark.body is not :comment(_, _) { continue }
    before = document.source[..mark.span.start].strip_suffix(`{>><<}`) else continue
    without = parse_lenient(before + document.source[mark.span.start..])
    expect without.marks().get(mark.id)?.span.start != before.size
      or without.marks()[mark.id].body is :comment(_, :mark(_))
  }
}

fn unclosed_marks(document: Document) -> List<Kind> {
  document.problems.filter_map(problem => if problem.fault is :unclosed(kind) {
    some(kind)
  } else {
    none
  })
}

test "the marked text means the same when it's read again" (
  steps: List<Step>,
  picks: List<(u8, Decision)>,
) {
  var document = parse_lenient(source_of(steps))
  expect_same_when_reread(document)
  for (pick, decision) in picks {
    pending = pending_ids(document)
    if pending.is_empty() { break }
    document.settle(pending[Int(pick) % pending.size], decision)
    expect_same_when_reread(document)
  }
}

test "any three scraps can meet where a mark was, inside any other mark" {
  set_time_limit(120s)
  (opening, closing) =
    each(("", ""), (`{--`, `--}`), (`{~~`, `~>~~}`), (`{~~`, `~~}`), (`{++x++}`, ""), (`{>>`, ""))
  decision = each(Decision.all)
  for before in scraps {
    for inside in scraps {
      for after in scraps {
        source = "{opening}{before}\{++{inside}++}{after}{closing}"
        var document = parse_lenient(source)
        mark = document.marks().first_where(mark => mark.span.start == opening.size + before.size)
        document.settle(mark?.id else continue, decision)
        expect_same_when_reread(document)
      }
    }
  }
}

// Each of these can sign a deletion, be signed by an insertion, or come between the two.
const neighbors: List<Text> = [
  `{--a--}`,
  `{--{>>@bob<<}a--}`,
  `{++b++}`,
  `{++b++} {>>@ann<<}`,
  `{++{>>@cy<<}{--a--}++}`,
  `{=={++{>>@cy<<}++}==}`,
  `{>>c<<}`,
  `{>><<}`,
]

test "no author changes as deletions and insertions meet and part, with or without a save" {
  set_time_limit(120s)
  start = each(neighbors) + each(neighbors)
  for third in neighbors {
    for fourth in neighbors {
      document = parse_lenient(start + third + fourth)
      for mark in document.marks() {
        for decision in Decision.all {
          expect_same_after_two_decisions(document, mark.id, decision)
        }
      }
    }
  }
}

fn expect_same_after_two_decisions(take document: Document, first: Int, for_first: Decision) {
  document.settle(first, for_first)
  expect_same_when_reread(document)
  for second in pending_ids(document) {
    expect marked_after(document, second, :accept)
      == settle_in_turn(document.source, (first, for_first), (second, :accept))
  }
}

// Settles a mark, saves the text, and settles another mark in what's read back.
fn settle_in_turn(source: Str, first: (Int, Decision), second: (Int, Decision)) -> Text {
  var document = parse_lenient(source)
  document.settle(first.0, first.1)
  new_id = pending_ids(document).find(second.0) else panic("an independent mark is still pending")
  marked_after(reread(document), new_id, second.1)
}

test "independent marks can be settled in either order, even with a save between" (
  steps: List<Step>,
  a: u8,
  b: u8,
  for_a: Decision,
  for_b: Decision,
) {
  source = source_of(steps)
  document = parse_lenient(source)
  marks = document.marks()
  if marks.is_empty() { return }
  first = (Int(a) % marks.size, for_a)
  second = (Int(b) % marks.size, for_b)
  if not marks[first.0].is_independent_of(marks[second.0]) { return }

  one_way = settle_in_turn(source, first, second)
  other_way = settle_in_turn(source, second, first)

  // A stray closer that needed a separator at the save keeps it, so only then may separators
  // differ.
  if document.problems.is_empty() { expect one_way == other_way }
  expect describe_pending(parse_lenient(one_way)) == describe_pending(parse_lenient(other_way))
  for view in [View.original, :revised] {
    expect parse_lenient(one_way).text(view) == parse_lenient(other_way).text(view)
  }
}

test "with a save between, the order can decide whether a stray closer is given a separator" {
  source = `{==a {++x==}y++}==}`
  expect settle_in_turn(source, (1, :accept), (0, :accept)) == `a x={>><<}=}y`
  expect settle_in_turn(source, (0, :accept), (1, :accept)) == `a x==}y`
}

test "mapped positions keep their order, and never fall inside a character" (
  steps: List<Step>,
  from_view: View,
  to_view: View,
  lean: Lean,
) {
  var document = parse_lenient(source_of(steps))
  if not document.marks().is_empty() { document.settle(document.marks().size - 1, :accept) }
  from = document.version(from_view)
  target = document.version(to_view)
  var previous = 0
  for position in 0..=from.text.size {
    if not from.text.is_boundary(position) { continue }
    mapped = from.map_position(position, target, lean) else panic("a position")
    expect previous <= mapped <= target.text.size and target.text.is_boundary(mapped)
    previous = mapped
  }
}
