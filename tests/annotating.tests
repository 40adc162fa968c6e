// Makes marks in small texts. The first tests of each part are the owner's own cases.

import reviewmarks { Edit, Remark, Reply, Request, Span, parse, parse_lenient }
import ./helpers { annotated, marked_after }

fn change(start: Size, end: Size, text: Str, reason: Text? = none) -> Request {
  :edit(Edit { span: Span { start, end }, text, reason })
}

fn remark(start: Size, end: Size, words: Str) -> Request {
  :remark(Remark { span: Span { start, end }, words })
}

fn reply(id: Int, words: Str) -> Request { :reply(Reply { id, words }) }

fn source_after(source: Str, requests: [Request]) -> Text {
  annotated(source, requests).document.source
}

test "an edit makes an insertion, a replacement, a deletion or nothing" {
  made = annotated("The quick fox", [
    change(13, 13, "!"),
    change(4, 9, "sly", "shorter"),
    change(0, 4, ""),
    change(10, 13, "fox"),
  ])

  expect made.document.source
    == `{--The --}{>>@ann<<}{~~quick~>sly~~}{>>@ann<<}{>>@ann: shorter<<} fox{++!++}{>>@ann<<}`
  expect made.ids == [[3], [1, 2], [0], []]
}

test "an edit that an older mark cuts is a deletion for each stretch, and then an insertion" {
  source = `a {++big red++}{>>@bob<<} fox`
  made = annotated(source, [change(6, 13, "hen")])
  expect made.document.source
    == `a {++big {--red--}{>>@ann<<}++}{>>@bob<<}{-- fox--}{>>@ann<<}{++hen++}{>>@ann<<}`
  expect made.ids == [[1, 2, 3]]
  expect source_after(source, [change(5, 5, ","), change(9, 9, "dish")])
    == `a {++big{++,++}{>>@ann<<} red++}{>>@bob<<}{++dish++}{>>@ann<<} fox`
}

test "the new text of a cut edit stays inside the older mark that has all of its words" {
  made = annotated(`Go.{++ See {==teh==} cat++}`, [change(8, 15, "the dog"), change(15, 15, "!")])
  expect made.document.source
    == `Go.{++ See {=={--teh--}{>>@ann<<}==}{-- cat--}{>>@ann<<}{++the dog++}{>>@ann<<}++}`
      + `{++!++}{>>@ann<<}`
  expect made.ids == [[2, 3, 4], [5]]

  var document = copy made.document
  document.settle(0, :reject)
  expect document.text(:revised) == "Go.!"
}

test "it goes just before the closer, in a replacement or a highlight too" {
  var document = annotated(`{~~x~>a{++b++}{--c--}~~}`, [change(0, 2, "d", "why")]).document
  expect document.source
    == `{~~x~>{--a--}{>>@ann<<}{++{--b--}{>>@ann<<}++}{--c--}{>><<}`
      + `{++d++}{>>@ann<<}{>>@ann: why<<}~~}`
  document.settle(0, :reject)
  expect document.text(:marked) == "x"

  expect source_after(`{==a{++b++}==}c`, [change(0, 2, "d")])
    == `{=={--a--}{>>@ann<<}{++{--b--}{>>@ann<<}++}{++d++}{>>@ann<<}==}c`
}

test "it leaves an inner mark that has only the last of its words" {
  made = annotated(`{++a{==b==}c++}`, [change(0, 2, "x")])
  expect made.document.source == `{++{--a--}{>>@ann<<}{=={--b--}{>>@ann<<}==}{++x++}{>>@ann<<}c++}`
  expect made.ids == [[1, 3, 4]]

  var document = copy made.document
  document.settle(0, :reject)
  expect document.text(:marked) == ""
}

test "marks are made in the text that's left after settling" {
  var document = parse(`{++a ++}{--big --}fox`)
  document.settle(0, :accept)
  made = document.annotate("ann", [change(2, 2, "sly ")])
  expect made.document.source == `a {--big --}{>><<}{++sly ++}{>>@ann<<}fox`
  expect made.ids == [[1]]
  expect made.document.text(:original) == "a big fox"
  expect made.document.text(:revised) == "a sly fox"
}

test "a deletion doesn't gain a new insertion's author once the comment between them goes" {
  made = annotated(`{--a--}{>>why<<}b`, [change(0, 0, "x")])
  expect made.document.source == `{--a--}{>>why<<}{++x++}{>>@ann<<}b`

  marked = marked_after(made.document, 1, :accept)
  expect marked == `{--a--}{>><<}{++x++}{>>@ann<<}b`
  expect parse(marked).marks()[0].author is none
}

test "a comment about a passage isn't taken by a new mark, or by the older one before it" {
  made = annotated(`{++a++} b{>>why<<}`, [change(2, 3, "")])
  expect made.document.source == `{++a++} {--b--}{>>@ann<<}{>><<}{>>why<<}`
  expect marked_after(made.document, 1, :accept) == `{++a++} {>><<}{>>why<<}`
}

test "a correction leaves a comment about the whole of its sentence" {
  document =
    annotated(`The sky is gren.{>>cite this<<}`, [change(11, 15, "green", "typo")]).document
  sentence = `The sky is {~~gren~>green~~}{>>@ann<<}{>>@ann: typo<<}.`
  expect document.source == sentence + `{>>cite this<<}`

  :comment(_, :passage(passage)) = document.marks()[2].body else panic("a comment on a passage")
  expect document.quote(passage) == sentence

  revised = document.version(:revised)
  expect document.version(:source).map_span(passage, revised)?.text_in(revised.text)
    == "The sky is green."
}

test "a mark's signature and comments move up if a new mark would part them from it" {
  expect source_after(`{++a++} {>>why<<}b`, [change(1, 2, "")])
    == `{++a++}{>>why<<}{-- --}{>>@ann<<}b`
  expect source_after(`{++a++} {>>@bob<<} {>>why<<}b`, [change(2, 2, "x")])
    == `{++a++}{>>@bob<<}{>>why<<} {++x++}{>>@ann<<} b`
  expect source_after(`{~~a~> {>>why<<}b~~}`, [change(0, 1, "")])
    == `{~~a~>{>>why<<}{-- --}{>>@ann<<}b~~}`
}

test "they stay where they are if it wouldn't" {
  expect source_after(`{++a++} {>>why<<}b`, [change(2, 2, "x"), change(0, 1, "")])
    == `{++{--a--}{>>@ann<<}++} {>>why<<}{++x++}{>>@ann<<}b`
  expect source_after(`{++ {>>why<<}a++}`, [change(0, 0, "x")])
    == `{++x++}{>>@ann<<}{++ {>>why<<}a++}`
}

test "a comment that moves up doesn't cut the span, and one about a passage doesn't move" {
  expect source_after(`{++a++} {>>why<<}b`, [change(1, 3, "c")])
    == `{++a++}{>>why<<}{~~ b~>c~~}{>>@ann<<}`
  expect source_after(`{++a++} {>><<}{>>why<<}b`, [change(1, 3, "")])
    == `{++a++}{-- --}{>>@ann<<}{>><<}{>>why<<}{--b--}{>>@ann<<}`
}

test "punctuation in an edit is only ever text" {
  expect source_after(`\emph{x}`, [change(0, 6, "")]) == `{--\emph{{>><<}--}{>>@ann<<}x}`

  document = annotated("x", [change(1, 1, `{--y--}`)]).document
  expect document.source == `x{++{{>><<}--y-{>><<}-}++}{>>@ann<<}`
  expect document.marks().size == 1
  expect document.text(:revised) == `x{--y--}`
}

test "a separator goes once a new mark does its job" {
  expect source_after(`{{>><<}++`, [change(2, 2, "a")]) == `{+{++a++}{>>@ann<<}+`
  expect source_after("a~>b", [change(0, 4, "~>")]) == `{~~a~{>><<}>b~>~{>><<}>~~}{>>@ann<<}`
}

test "a settled mark doesn't cut an edit" {
  var document = parse(`a{--b--}{>>c<<}d{>>e<<}f`)
  document.settle(0, :accept)
  document.settle(2, :accept)
  expect document.annotate("ann", [change(0, 3, "g")]).document.source == `{~~adf~>g~~}{>>@ann<<}`
}

test "a reason is trimmed, and goes on the last change" {
  made = annotated(`a{--b--}c`, [change(0, 2, "", "\u{3000}see \{>>this<<}\n")])
  expect made.document.source
    == `{--a--}{>>@ann<<}{--b--}{--c--}{>>@ann<<}{>>@ann: see {>>this<<}<<}`
  expect made.ids == [[0, 2, 3]]
}

test "insertions at one place follow the edit that ends there, in the list's order" {
  made =
    annotated("ab", [change(1, 2, ""), change(1, 1, "y"), change(1, 1, "x"), change(0, 1, "c")])

  expect made.document.source
    == `{~~a~>c~~}{>>@ann<<}{++y++}{>>@ann<<}{++x++}{>>@ann<<}{--b--}{>>@ann<<}`
  expect made.ids == [[3], [1], [2], [0]]
}

test "an empty text can be added to, and an empty list gives the marked text" {
  expect source_after("", [change(0, 0, "a")]) == `{++a++}{>>@ann<<}`
  expect source_after(`a{>><<}{++b++}`, []) == `a{++b++}`
}

test "a remark makes a highlight with a comment, tightly round its text" {
  made = annotated(`{--a--}b{--c--}d{>>e<<}`, [remark(0, 2, " Why? ")])
  expect made.document.source == `{--a--}{==b{--c--}d==}{>>@ann<<}{>>@ann: Why?<<}{>><<}{>>e<<}`
  expect made.ids == [[1, 3]]
  expect source_after(`{++a++}`, [remark(0, 1, "b")]) == `{++{==a==}{>>@ann<<}{>>@ann: b<<}++}`
}

test "a highlight widens over a mark that has one of its ends, with that mark's comments" {
  source = `a {++b c++}{>>@bob<<} {>>why<<} d`
  expect source_after(source, [remark(0, 3, "x")])
    == `{==a {++b c++}{>>@bob<<}{>>why<<}==}{>>@ann<<}{>>@ann: x<<}  d`
  expect source_after(source, [remark(4, 8, "x")])
    == `a {=={++b c++}{>>@bob<<} {>>why<<} d==}{>>@ann<<}{>>@ann: x<<}`
}

test "an insertion at either end of a widened highlight is outside it" {
  requests = [change(4, 4, "y"), remark(1, 3, "z"), change(0, 0, "x")]
  expect source_after(`{++ab++}{++cd++}`, requests)
    == `{++x++}{>>@ann<<}{=={++ab++}{++cd++}==}{>>@ann<<}{>>@ann: z<<}{++y++}{>>@ann<<}`
}

test "a reply stays with its mark, inside a highlight that widens over it" {
  made = annotated(`The {~~quick~>very sly~~}{>>@bob<<} fox ran`, [
    remark(9, 16, "Source?"),
    reply(0, "Agreed."),
  ])

  expect made.document.source
    == `The {=={~~quick~>very sly~~}{>>@bob<<}{>>@ann: Agreed.<<} fox==}{>>@ann<<}`
      + `{>>@ann: Source?<<} ran`
  expect made.ids == [[0, 3], [2]]
}

test "a reply to a comment about a passage is about a passage too" {
  made = annotated(`The fox{>>@bob: a hen?<<}`, [change(4, 7, "hen"), reply(0, "Yes.")])
  expect made.document.source
    == `The {~~fox~>hen~~}{>>@ann<<}{>><<}{>>@bob: a hen?<<}{>>@ann: Yes.<<}`
  expect made.document.marks()[1..].all(mark => mark.body is :comment(_, :passage(_)))
  expect marked_after(made.document, 0, :accept) == `The hen{>>@bob: a hen?<<}{>>@ann: Yes.<<}`
}

test "replies go after the comments that run on from their marks, in the list's order" {
  made = annotated(`{--{>>a<<}b--} {>>c<<}{>><<}{>>d<<} {>>e<<} f`, [
    reply(3, "1"),
    reply(2, "2"),
    reply(0, "3"),
    reply(1, "4"),
  ])

  expect made.document.source
    == `{--{>>a<<}{>>@ann: 4<<}b--} {>>c<<}{>>@ann: 2<<}{>>@ann: 3<<}`
      + `{>><<}{>>d<<} {>>e<<}{>>@ann: 1<<} f`
  expect made.ids == [[8], [4], [5], [2]]
}

test "a reply moves up with the comments before it, and comes before an insertion" {
  expect source_after(`{++a++} {>>b<<}`, [change(1, 1, "x"), reply(0, "c")])
    == `{++a++}{>>b<<}{>>@ann: c<<}{++x++}{>>@ann<<} `
  expect source_after(`{++a++}`, [change(1, 1, "x"), reply(0, "c")])
    == `{++a++}{>>@ann: c<<}{++x++}{>>@ann<<}`
}

test "a reply names its mark by the old document's id" {
  var document = parse(`{++a++}{--b--}`)
  document.settle(0, :accept)
  made = document.annotate("ann", [reply(1, "c")])
  expect made.document.source == `a{--b--}{>>@ann: c<<}` and made.ids == [[1]]
}

const short = `a {++b c++} d`

test "a name has to be one that would be read back" {
  name = each("Ann Lee", "", " ann", "ann:", "ann：", `a<<}`, "ann\n")
  expect parse(short).annotate(name, []) fails :invalid_name
}

test "a name can be in any script" {
  name = each("李明", "zoë.b@x.org", "@a", "--")
  expect parse("").annotate(name, [change(0, 0, "a")]).document.marks()[0].author == name
}

test "a document with problems is refused" {
  document = parse_lenient(`a {++b`)
  expect document.annotate("ann", [change(0, 1, "")]) fails :broken_marks([_])
  expect document.annotate("ann", []) fails :broken_marks([_])
}

test "a problem in text that has gone is refused until the text is saved" {
  var document = parse_lenient(`a {--b ++} c--} d`)
  document.settle(0, :accept)
  expect document.annotate("ann", [change(0, 1, "A")]) fails :broken_marks([_])
  expect source_after(document.text(:marked), [change(0, 1, "A")]) == `{~~a~>A~~}{>>@ann<<}  d`
}

test "a span has to fit the revised text" {
  expect annotated(short, [change(0, 8, "")]) fails :bad_request(0, :span_does_not_fit)
  expect annotated("é", [change(0, 0, "a"), change(1, 1, "")]) fails :bad_request(
    1,
    :span_does_not_fit,
  )
}

test "spans may touch, but not overlap" {
  expect annotated(short, [change(0, 3, ""), change(2, 4, "")]) fails :bad_request(1, :overlaps(0))
  expect annotated(short, [
    change(1, 1, "x"),
    change(5, 6, ""),
    change(0, 2, "a "),
  ]) fails :bad_request(2, :overlaps(0))
  expect annotated(short, [change(0, 3, ""), change(3, 4, "")]).ids == [[0, 2], [3]]
}

test "a request that's wrong by itself is named before any that overlap" {
  edits: List<Request> = [change(0, 2, "x"), change(1, 3, "y")]
  expect annotated("abc", edits + [reply(0, "no")]) fails :bad_request(2, :not_pending)
  expect annotated("abc", edits) fails :bad_request(1, :overlaps(0))
}

test "a remark needs some text, and words" {
  expect annotated(short, [remark(3, 3, "x")]) fails :bad_request(0, :empty_span)
  expect annotated(short, [remark(3, 8, "x")]) fails :bad_request(0, :span_does_not_fit)
  expect annotated(short, [remark(3, 4, " ")]) fails :bad_request(0, :blank_words)
}

test "a highlight's span overlaps others as it's widened" {
  expect annotated(short, [remark(4, 7, "x"), change(3, 3, "y")]) fails :bad_request(
    1,
    :overlaps(0),
  )
  expect annotated(short, [remark(4, 5, "x"), remark(0, 3, "y")]) fails :bad_request(
    1,
    :overlaps(0),
  )
}

test "a reply needs a pending mark, and words" {
  expect annotated(short, [reply(each(1, -1), "x")]) fails :bad_request(0, :not_pending)
  expect annotated(short, [reply(0, " ")]) fails :bad_request(0, :blank_words)
  expect annotated(short, [reply(0, `a <<} b`)]) fails :bad_request(0, :unpaired_comment_token)

  var document = parse(`{++a++}{>>b<<}`)
  document.settle(0, :accept)
  expect document.annotate("ann", [reply(each(0, 1), "x")]) fails :bad_request(0, :not_pending)
}

test "a reason has to have words, and comment tokens only in pairs" {
  expect annotated(short, [change(0, 1, "a", each("", " \u{a0}\n"))]) fails :bad_request(
    0,
    :blank_words,
  )
  expect annotated(short, [change(0, 1, "", each(`{>>`, `a <<} b`, `<<}{>>`))]) fails :bad_request(
    0,
    :unpaired_comment_token,
  )
}

fn objection_to(source: Str, author: Str, requests: [Request]) -> Text {
  _ = parse_lenient(source).annotate(author, requests) catch e { return "{e}" }
  "none"
}

test "an objection says which request, and why" {
  expect objection_to(`{++`, "ann", []) == `line 1, column 1: this {++ isn't closed by a ++}`
  expect objection_to("", "", []) == "the author's name wouldn't be read as a name"
  for (request, why) in [
    (change(0, 8, ""), "its span doesn't fit the revised text"),
    (remark(2, 2, "x"), "a remark's span can't be empty"),
    (reply(1, "x"), "the mark that it replies to isn't pending"),
    (change(0, 2, ""), "its span overlaps that of request 0"),
    (change(1, 2, "", ""), "its comment is blank"),
    (change(1, 2, "", `{>>`), `its comment has a {>> or a <<} that isn't one of a pair`),
  ] {
    expect objection_to(short, "ann", [change(0, 1, ""), request]) == "request 1: {why}"
  }
}
