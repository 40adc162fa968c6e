import ./finder { find_marks }

fn layout_of(source: Str) -> Layout {
  var cut = pieces.cut(source)
  found = find_marks(source, edit cut)
  Layout(source, cut, found)
}

// Returns the source with a | where an insertion would go.
fn with_caret(source: Str, position: Size) -> Text {
  at = layout_of(source).insertion_point(position)
  "{source[..at]}|{source[at..]}"
}

fn stretches_of(source: Str, start: Size, end: Size) -> List<Text> {
  layout_of(source).stretches(Span { start, end }).map(stretch => "{stretch.text_in(source)}")
}

test "the revised text has nothing that a pending change would remove" {
  expect layout_of(`a{--b{--c--}d--}{~~e{++f++}~>g~~}{>>h<<}{==i==}`).revised == "agi"
}

test "an insertion only goes inside a mark that has the characters on both sides" {
  source = `{++a{==bc==}++}{~~d~>e~~}`
  expect with_caret(source, 0) == `|{++a{==bc==}++}{~~d~>e~~}`
  expect with_caret(source, 1) == `{++a|{==bc==}++}{~~d~>e~~}`
  expect with_caret(source, 2) == `{++a{==b|c==}++}{~~d~>e~~}`
  expect with_caret(source, 3) == `{++a{==bc==}++}|{~~d~>e~~}`
  expect with_caret(source, 4) == `{++a{==bc==}++}{~~d~>e~~}|`
}

test "an insertion comes after the deletions and comments at its place" {
  expect with_caret(`a{>>b<<}{--c--}{>>d<<}{++++}e`, 1) == `a{>>b<<}{--c--}{>>d<<}{++++}|e`
  expect with_caret(`{--a--}`, 0) == `{--a--}|`
  expect with_caret(`a{++{--b--}c++}`, 1) == `a|{++{--b--}c++}`
}

test "a span is cut by each token, and by each comment about a passage" {
  expect stretches_of(`ab{++cd++}e{--f--}g{>>h<<}ij`, 1, 7) == ["b", "cd", "e", "g", "i"]
  expect stretches_of(`ab{++cd++}e`, 2, 4) == ["cd"]
  expect stretches_of(`ab`, 1, 1) == []
  expect stretches_of(`a{>><<}b`, 0, 2) == [`a{>><<}b`]
}
