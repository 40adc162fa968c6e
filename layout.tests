import ./reviewmarks { Edit, Remark, parse }
import ./tests/helpers { annotated }

// Returns the source with a | where an insertion goes.
fn with_caret(source: Str, position: Size) -> Text {
  made = annotated(source, [:edit(Edit { span: Span.empty_at(position), text: "|" })])
  made.document.source.replace(`{++|++}{>>@ann<<}`, "|")
}

// Returns the text of each deletion that's made.
fn stretches_of(source: Str, start: Size, end: Size) -> List<Text> {
  made = annotated(source, [:edit(Edit { span: Span { start, end }, text: "" })])
  made.ids[0].map(id => {
    :deletion(removed) = made.document.marks()[id].body else panic("a deletion")
    "{made.document.quote(removed)}"
  })
}

test "the revised text has nothing that a pending change would remove" {
  source = `a{--b{--c--}d--}{~~e{++f++}~>g~~}{>>h<<}{==i==}`
  expect stretches_of(source, 0, 3) == ["a", "g", "i"]
  expect stretches_of(source, 0, 4) fails :bad_request(0, :span_does_not_fit)
}

test "an insertion only goes inside a mark that has the characters on both sides" {
  source = `{++a{==bc==}++}{~~d~>e~~}`
  expect with_caret(source, 0) == `|{++a{==bc==}++}{~~d~>e~~}`
  expect with_caret(source, 1) == `{++a|{==bc==}++}{~~d~>e~~}`
  expect with_caret(source, 2) == `{++a{==b|c==}++}{~~d~>e~~}`
  expect with_caret(source, 3) == `{++a{==bc==}++}|{~~d~>e~~}`
  expect with_caret(source, 4) == `{++a{==bc==}++}{~~d~>e~~}|`
}

test "an insertion comes after the deletions and comments at its place" {
  expect with_caret(`a{>>b<<}{--c--}{>>d<<}{++++}e`, 1) == `a{>>b<<}{--c--}{>>d<<}{++++}|e`
  expect with_caret(`{--a--}`, 0) == `{--a--}{>><<}|`
  expect with_caret(`a{++{--b--}c++}`, 1) == `a|{++{--b--}c++}`
}

test "a span is cut by each token, and by each comment about a passage" {
  expect stretches_of(`ab{++cd++}e{--f--}g{>>h<<}ij`, 1, 7) == ["b", "cd", "e", "g", "i"]
  expect stretches_of(`ab{++cd++}e`, 2, 4) == ["cd"]
  expect stretches_of(`ab`, 1, 1) == []
  expect stretches_of(`a{>><<}b`, 0, 2) == ["ab"]
}

// Returns the revised text and the source that a highlight covers.
fn widened(source: Str, start: Size, end: Size) -> (Text, Text) {
  made = annotated(source, [:remark(Remark { span: Span { start, end }, words: "why?" })])
  :highlight(passage) = made.document.marks()[made.ids[0][0]].body else panic("a highlight")
  covered = made.document.quote(passage)
  (parse(covered).text(:revised), covered)
}

test "a span widens over just the marks that have one of its ends" {
  source = `{++a{==b{++cd++}==}{--e--}f{~~g~>hi~~}++}j`
  expect widened(source, 2, 4) == ("cd", "cd")
  expect widened(source, 1, 3) == ("bcd", `b{++cd++}`)
  expect widened(source, 3, 6) == ("bcdfhi", `{==b{++cd++}==}{--e--}f{~~g~>hi~~}`)
  expect widened(source, 4, 5) == ("f", "f")
  expect widened(source, 6, 8) == ("abcdfhij", source)
}
