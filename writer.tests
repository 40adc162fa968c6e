import ./reviewmarks { Decision, parse, parse_lenient }

// Returns the marked text after one decision, having checked that it means the same when it's read.
fn after(source: Str, id: Int, decision: Decision) -> Text {
  var document = parse_lenient(source)
  document.settle(id, decision)
  marked = document.text(:marked)
  reread = parse_lenient(marked)
  expect reread.text(:original) == document.text(:current)
  expect reread.text(:revised) == document.text(:revised)
  expect reread.text(:marked) == marked
  marked
}

test "the marked text has the marks that are still pending" {
  source = `{++a {--b--}{>>@bob<<}++}{>>@ann<<}{>>@cy: ok<<} {==c==}{>>d<<}`
  expect parse(source).text(:marked) == source
  expect after(source, 0, :accept) == `a {--b--}{>>@bob<<} {==c==}{>>d<<}`
  expect after(source, 0, :reject) == ` {==c==}{>>d<<}`
  expect after(source, 1, :reject) == `{++a b++}{>>@ann<<}{>>@cy: ok<<} {==c==}{>>d<<}`
  expect after(source, 2, :accept) == `{++a {--b--}{>>@bob<<}++}{>>@ann<<} {==c==}{>>d<<}`
  expect after(source, 3, :reject) == `{++a {--b--}{>>@bob<<}++}{>>@ann<<}{>>@cy: ok<<} c`
}

test "rejecting a deletion drops a comment at the start of its text, and keeps one at the end" {
  expect after(`{--{>>Keep<<}Old.--}`, 0, :reject) == "Old."
  expect after(`{--Old.{>>Keep<<}--}`, 0, :reject) == `Old.{>>Keep<<}`
}

test "text that comes together never makes a mark" {
  expect after(`{{--x--}-- keep -{++x++}-}`, 0, :accept) == `{{>><<}-- keep -{++x++}-}`
  expect after(`{--a-{++x++}-}b--}`, 1, :reject) == `{--a-{>><<}-}b--}`
  expect after(`{++a{{--x--}++}`, 1, :accept) == `{++a{{>><<}++}`
}

test "text that comes under another mark doesn't divide or close it" {
  expect after(`{~~{++~>++}a~>b~~}`, 1, :accept) == `{~~~{>><<}>a~>b~~}`
  expect after(`{~~keep {++~>++} this~~}`, 0, :accept) == `{~~keep ~{>><<}> this~~}`
  expect after(`{--keep {++this--}++}`, 0, :accept) == `{--keep this-{>><<}-}`
  expect after(`{++a ~> b++}`, 0, :accept) == `a ~> b`
}

test "a broken mark stays as it was typed" {
  expect after(`==} {~~a~~} {--b {++c++} {>>d`, 0, :accept) == `==} {~~a~~} {--b c {>>d`
}

test "a separator is kept only while it's needed" {
  source = `{++\emph{{>><<}++}word{++}++}`
  expect parse(source).text(:revised) == `\emph{word}`
  expect after(source, 1, :accept) == `{++\emph{{>><<}++}word}`
  expect after(source, 0, :accept) == `\emph{word{++}++}`
}

test "a comment about a passage has a separator just while a mark would take it" {
  source = `{++a++} {--b--}{>><<}{>>c<<}{>>d<<}`
  expect parse(source).text(:marked) == source
  expect after(source, 1, :accept) == `{++a++} {>><<}{>>c<<}{>>d<<}`
  expect after(source, 1, :reject) == `{++a++} b{>>c<<}{>>d<<}`
  expect after(source, 2, :accept) == `{++a++} {--b--}{>><<}{>>d<<}`
  expect parse(`{++a++}{>><<} {>><<} {>>@b<<}`).text(:marked) == `{++a++}  {>><<}{>>@b<<}`
}

test "a separator keeps a deletion that has no author from a signed insertion" {
  parted = `{--a--}{>><<}{++b++}{>>@ann<<}`
  expect parse(parted).text(:marked) == parted
  expect after(parted, 0, :reject) == `a{++b++}{>>@ann<<}`
  expect after(parted, 1, :accept) == `{--a--}b`
  expect after(`{--a--}{>>why?<<}{++b++}{>>@ann<<}`, 1, :accept) == parted
  expect after(`{--a--}{--x--}{++b++}{>>@ann<<}`, 1, :accept) == parted
  expect after(`{++{--a--}++}{++b++}{>>@ann<<}`, 0, :accept) == parted
  expect after(`{--a--}{++{++b++}{>>@ann<<}++}`, 1, :accept) == parted
}

test "no separator is kept between a deletion and a mark that couldn't sign it" {
  (first, second) = each(
    (`{--a--}`, `{++b++}{>>@ann: c<<}`),
    (`{--a--}`, `{~~b~>c~~}{>>@ann<<}`),
    (`{--{>>@bob<<}a--}`, `{++b++}{>>@ann<<}`),
  )

  expect parse("{first}\{>><<}{second}").text(:marked) == first + second
}
