import ./reviewmarks { View, parse }

// Maps the position of the | in a version's text, and returns the target's text with a | there.
fn moved(from: Version, caret: Str, target: Version, lean: Lean) -> Text {
  expect caret.replace("|", "") == from.text
  position = from.map_position(caret.find_or_end('|'), target, lean) else panic("a position")
  "{target.text[..position]}|{target.text[position..]}"
}

fn moved_span(from: Version, part: Str, target: Version) -> Text {
  start = from.text.find_bytes(part) else panic("a part of the text")
  span = from.map_span(Span { start, end: start + part.size }, target) else panic("a span")
  span.text_in(target.text)
}

test "a position leans to one side of what the target has added" {
  document = parse(`{++a++}b{++c++}d{++e++}`)
  original = document.version(:original)
  revised = document.version(:revised)
  expect moved(original, "|bd", revised, :left) == "|abcde"
  expect moved(original, "|bd", revised, :right) == "a|bcde"
  expect moved(original, "b|d", revised, :left) == "ab|cde"
  expect moved(original, "b|d", revised, :right) == "abc|de"
  expect moved(original, "bd|", revised, :left) == "abcd|e"
  expect moved(original, "bd|", revised, :right) == "abcde|"
}

test "a position in text that's gone goes to where that text was" {
  document = parse(`a {--big --}café`)
  lean = each(Lean.all)
  revised = document.version(:revised)
  expect moved(document.version(:original), "a b|ig café", revised, lean) == "a |café"
  expect moved(document.version(:source), `a {-|-big --}café`, revised, lean) == "a |café"
}

test "a position at an end of some replaced words goes to that end of their replacement" {
  document = parse(`The {~~quick~>sly~~} fox`)
  original = document.version(:original)
  revised = document.version(:revised)
  lean = each(Lean.all)
  expect moved(revised, "The |sly fox", original, lean) == "The |quick fox"
  expect moved(revised, "The sly| fox", original, lean) == "The quick| fox"
  expect moved(original, "The |quick fox", revised, lean) == "The |sly fox"
  expect moved(original, "The quick| fox", revised, lean) == "The sly| fox"
  expect mapped(original, 9, 9, revised) == (7, 7)
}

test "one inside them doesn't, and nor does one from a version that has both sides" {
  document = parse(`The {~~quick~>sly~~} fox`)
  original = document.version(:original)
  revised = document.version(:revised)
  lean = each(Lean.all)
  expect moved(revised, "The s|ly fox", original, lean) == "The quick| fox"
  expect moved(original, "The quic|k fox", revised, lean) == "The |sly fox"
  expect mapped(original, 6, 9, revised) == (4, 4)
  expect document.version(:source).map_position(14, original, lean) == 9
}

test "the ends of a side with marks in it are those of what each version has" {
  document = parse(`{++x++}{~~a{~~b~>c~~}~>d{++e++}~~}{++f++}`)
  original = document.version(:original)
  revised = document.version(:revised)
  expect moved(original, "ab|", revised, :left) == "xde|f"
  expect moved(original, "ab|", revised, :right) == "xdef|"
  expect moved(revised, "x|def", original, :right) == "|ab"
  expect moved(revised, "xd|ef", original, :right) == "ab|"
}

test "a side can end in a character of two bytes, with an insertion after it" {
  document = parse(`{~~café~>thé~~}{++s++}!`)
  original = document.version(:original)
  revised = document.version(:revised)
  expect original.map_position(5, revised, :left) == 4
  expect original.map_position(5, revised, :right) == 5
  expect original.map_position(4, revised, each(Lean.all)) is none
  expect mapped(original, 0, 5, revised) == (0, 4)
}

test "a position follows its text as marks are settled" {
  var document = parse(`{{--x--}++ {++new++}`)
  before = document.version(:marked)
  document.settle(0, :accept)
  after = document.version(:marked)
  expect moved(before, `{{--x--}++ {++n|ew++}`, after, :left) == `{{>><<}++ {++n|ew++}`
  expect moved(after, `{{>>|<<}++ {++new++}`, before, :left) == `{|{--x--}++ {++new++}`
}

// This is no way to cross a save, since a selection would lose its replacement. tests/saving.tests
// tries the way that README.md gives.
test "a position in the old marked text is the same position in the new source" {
  var document = parse(`{--long text--}a fox{++!++}`)
  before = document.version(:revised)
  document.settle(0, :accept)
  marked = document.version(:marked)
  saved = parse(marked.text)
  caret = moved(before, "a f|ox!", marked, :right)
  expect moved(saved.version(:source), caret, saved.version(:revised), :right) == "a f|ox!"
}

test "nothing maps straight across a save" {
  var document = parse(`The {~~quick~>sly~~} fox`)
  original = document.version(:original)
  document.settle(0, :accept)
  saved = parse(document.text(:marked))
  revised = saved.version(:revised)
  expect original.map_position(10, revised) is none
  expect original.map_span(Span { start: 10, end: 13 }, revised) is none
  expect original.map_position(10, document.version(:marked)) == 8
  expect saved.version(:source).map_position(8, revised) == 8
}

test "nothing maps between texts that differ, even if they have the same size and original" {
  original = parse(`a{++b++}`).version(:original)
  expect original.map_position(0, parse(`a{++c++}`).version(:revised)) is none
}

test "documents that were parsed from the same text map to each other" {
  first = parse(`a{++b++}c`)
  var second = parse(`a{++b++}c`)
  second.settle(0, :accept)
  expect first.version(:original).map_position(1, second.version(:current)) == 2
}

test "a span takes in what was added inside it, and not at its ends" {
  document = parse(`{++A ++}red{++der++} {~~fox~>hen~~}{--!--}`)
  original = document.version(:original)
  revised = document.version(:revised)
  expect moved_span(original, "red", revised) == "red"
  expect moved_span(original, "ed ", revised) == "edder "
  expect moved_span(original, "fox", revised) == "hen"
  expect moved_span(document.version(:source), `{~~fox~>hen~~}`, revised) == "hen"
  expect moved_span(document.version(:source), `{~~fox~>hen~~}`, original) == "fox"
}

test "a span of old text that's gone comes before the new text" {
  document = parse(`a{~~bb~>cd~~}e`)
  moved =
    document.version(:original).map_span(Span { start: 1, end: 2 }, document.version(:revised))
  expect moved == Span { start: 1, end: 1 }
}

test "a span with nothing left stays after what was marked before it" {
  for (source, from, target) in [
    (`a{~~b~>cc~~}d`, View.revised, View.original),
    (`a{++b++}{--c--}d`, View.original, View.revised),
  ] {
    document = parse(source)
    moved = document.version(from).map_span(Span { start: 1, end: 2 }, document.version(target))
    expect moved == Span.empty_at(2)
  }
}

fn mapped(from: Version, start: Size, end: Size, target: Version) -> (Size, Size) {
  span = from.map_span(Span { start, end }, target) else panic("a span")
  (span.start, span.end)
}

test "a span with the whole of some replaced words takes in their replacement" {
  document = parse(`{~~quick~>sly~~} {~~fox~>hen~~}`)
  original = document.version(:original)
  revised = document.version(:revised)
  expect mapped(original, 0, 9, revised) == (0, 7)
  expect mapped(original, 6, 9, revised) == (4, 7)
  expect mapped(revised, 0, 7, original) == (0, 9)
  expect mapped(revised, 4, 7, original) == (6, 9)
}

test "a span with only a part of them gains nothing" {
  document = parse(`{~~quick~>sly~~} {~~fox~>hen~~}`)
  original = document.version(:original)
  revised = document.version(:revised)
  expect mapped(original, 1, 3, revised) == (0, 0)
  expect mapped(original, 0, 8, revised) == (0, 4)
}

test "a span only goes to the other side in the marked text once that's all that's left" {
  var document = parse(`{~~quick~>sly~~} {~~fox~>hen~~}`)
  original = document.version(:original)
  expect mapped(original, 6, 9, document.version(:marked)) == (20, 23)
  document.settle(1, :accept)
  expect mapped(original, 6, 9, document.version(:marked)) == (17, 20)
}

test "a side with marks in it is just what each version has of it" {
  document = parse(`{~~a{~~b~>c~~}~>d{++e++}~~}{++f++}`)
  original = document.version(:original)
  revised = document.version(:revised)
  expect original.text == "ab" and revised.text == "def"
  expect mapped(original, 0, 2, revised) == (0, 2)
  expect mapped(original, 1, 2, revised) == (0, 0)
  expect mapped(revised, 0, 2, original) == (0, 2)
  expect mapped(revised, 0, 1, original) == (2, 2)
}

test "a replacement that's still marked has both sides, even if one is empty" {
  var document = parse(`{~~{--a--}~>b~~}`)
  document.settle(1, :accept)
  marked = document.version(:marked)
  expect marked.text == `{~~~>b~~}`
  expect mapped(document.version(:original), 0, 1, marked) == (3, 3)
  expect mapped(marked, 5, 6, document.version(:original)) == (1, 1)
}

test "a separator beside a replacement isn't part of it" {
  var document = parse(`{{~~a~>++~~}`)
  document.settle(0, :accept)
  original = document.version(:original)
  marked = document.version(:marked)
  expect marked.text == `{{>><<}++`
  expect moved_span(original, "a", marked) == "++"
  expect moved_span(marked, "++", original) == "a"
}

test "a position in such a separator goes with the character that it leans toward" {
  var document = parse(`{{~~a~>++-~~}-}`)
  document.settle(0, :accept)
  original = document.version(:original)
  marked = document.version(:marked)
  expect marked.text == `{{>><<}++-{>><<}-}`
  expect marked.map_position(each(1..=7), original, :right) == 1
  expect marked.map_position(each(10..=16), original, :left) == 2
}

test "a deletion beside an insertion isn't a replacement" {
  document = parse(`{--fox--}{++hen++}`)
  expect mapped(document.version(:original), 0, 3, document.version(:revised)) == (0, 0)
  expect document.version(:revised).map_position(0, document.version(:original), :right) == 3
}

test "an empty span comes before what the target has added there" {
  document = parse(`a{++b++}c`)
  moved = document.version(:original).map_span(Span.empty_at(1), document.version(:revised))
  expect moved == Span.empty_at(1)
}

test "an offset outside the text or inside a character isn't a position" {
  version = parse("é").version(each(View.all))
  position = each(Int.min_value(), -1, 1, 3, Int.max_value())
  expect version.map_position(position, version) is none
  expect version.map_span(Span { start: 0, end: 1 }, version) is none
}

test "an empty text has one position" {
  version = parse("").version(each(View.all))
  expect version.map_position(0, version, each(Lean.all)) == 0
}
