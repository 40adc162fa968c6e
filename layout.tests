import ./finder { find_marks }

type Parsed { source: Str, pieces: List<Piece>, marks: List<Mark> }

fn parsed(source: Str) -> Parsed {
  var cut = pieces.cut(source)
  found = find_marks(source, edit cut)
  Parsed { source, pieces: cut, marks: found }
}

fn Parsed.layout(self) -> Layout { Layout(@source, @pieces, @marks) }

// Returns the source with a | where an insertion would go.
fn with_caret(source: Str, position: Size) -> Text {
  at = parsed(source).layout().insertion_point(position)
  "{source[..at]}|{source[at..]}"
}

fn stretches_of(source: Str, start: Size, end: Size) -> List<Text> {
  parsed(source).layout().stretches(Span { start, end }).map(stretch => "{stretch.text_in(source)}")
}

test "the revised text has nothing that a pending change would remove" {
  expect parsed(`a{--b{--c--}d--}{~~e{++f++}~>g~~}{>>h<<}{==i==}`).layout().revised == "agi"
}

test "an insertion only goes inside a mark that has the characters on both sides" {
  source = `{++a{==bc==}++}{~~d~>e~~}`
  expect with_caret(source, 0) == `|{++a{==bc==}++}{~~d~>e~~}`
  expect with_caret(source, 1) == `{++a|{==bc==}++}{~~d~>e~~}`
  expect with_caret(source, 2) == `{++a{==b|c==}++}{~~d~>e~~}`
  expect with_caret(source, 3) == `{++a{==bc==}++}|{~~d~>e~~}`
  expect with_caret(source, 4) == `{++a{==bc==}++}{~~d~>e~~}|`
}

test "an insertion comes after the deletions and comments at its place" {
  expect with_caret(`a{>>b<<}{--c--}{>>d<<}{++++}e`, 1) == `a{>>b<<}{--c--}{>>d<<}{++++}|e`
  expect with_caret(`{--a--}`, 0) == `{--a--}|`
  expect with_caret(`a{++{--b--}c++}`, 1) == `a|{++{--b--}c++}`
}

test "a span is cut by each token, and by each comment about a passage" {
  expect stretches_of(`ab{++cd++}e{--f--}g{>>h<<}ij`, 1, 7) == ["b", "cd", "e", "g", "i"]
  expect stretches_of(`ab{++cd++}e`, 2, 4) == ["cd"]
  expect stretches_of(`ab`, 1, 1) == []
  expect stretches_of(`a{>><<}b`, 0, 2) == [`a{>><<}b`]
}

// Returns the revised text and the source that a highlight would cover.
fn widened(source: Str, start: Size, end: Size) -> (Text, Text) {
  text = parsed(source)
  layout = text.layout()
  extent = layout.widened(Span { start, end })
  (extent.revised.text_in(layout.revised), extent.source.text_in(source))
}

test "a span widens over just the marks that have one of its ends" {
  source = `{++a{==b{++cd++}==}{--e--}f{~~g~>hi~~}++}j`
  expect widened(source, 2, 4) == ("cd", "cd")
  expect widened(source, 1, 3) == ("bcd", `b{++cd++}`)
  expect widened(source, 3, 6) == ("bcdfhi", `{==b{++cd++}==}{--e--}f{~~g~>hi~~}`)
  expect widened(source, 4, 5) == ("f", "f")
  expect widened(source, 6, 8) == ("abcdfhij", source)
}
