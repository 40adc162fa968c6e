// One signature for a deletion and the insertion after it. The first tests are the owner's own
// cases.

import reviewmarks { Document, Edit, Remark, Reply, Request, Span, View, parse, parse_lenient }
import ./drawn { Picks, Steps, document_of }
import ./helpers { marked_after }

// Lists each mark's author, with a - for one that has none.
fn authors_in(document: Document) -> Text {
  document.marks().map(mark => mark.author else "-").join(" ")
}

fn authors(source: Str) -> Text { authors_in(parse(source)) }

const correction = `The {--quick--}{++sly++}{>>@ann<<} fox`

test "one signature counts for a deletion and the insertion after it, which are still two marks" {
  var document = parse(correction)
  expect authors_in(document) == "ann ann"
  expect document.marks()[0].is_independent_of(document.marks()[1])

  for mark in copy document.marks() {
    if mark.author == "ann" { document.settle(mark.id, :accept) }
  }

  expect document.text(each(:current, :marked)) == "The sly fox"
  expect marked_after(parse(correction), 0, :accept) == `The {++sly++}{>>@ann<<} fox`
}

test "the insertion may be signed in any way" {
  document = parse(`{--a--}{++b++} {>>why?<<}{>>@ann<<}`)
  expect authors_in(document) == "ann ann -"
  expect document.marks()[2].body is :comment(_, :mark(1))
  expect document.marks().map(mark => mark.comments) == [[], [2], []]
  expect authors(`{--a--}{++{>>@ann<<}b++}`) == "ann ann"
}

test "nothing may lie between the two, and a comment with words signs neither" {
  expect authors(`{--a--} {++b++}{>>@ann<<}`) == "- ann"
  expect authors(`{--a--}{>>why?<<}{++b++}{>>@ann<<}`) == "- - ann"
  expect authors(`{--a--}{>><<}{++b++}{>>@ann<<}`) == "- ann"
  expect authors(`{--a--}{++b++}{>>@ann: shorter<<}`) == "- - ann"
}

test "a deletion keeps its own signature, which doesn't count for the insertion" {
  expect authors(`{--a--}{>>@bob<<}{++b++}{>>@ann<<}`) == "bob ann"
  expect authors(`{--{>>@bob<<}a--}{++b++}{>>@ann<<}`) == "bob ann"
  expect authors(`{--a--}{>>@bob<<}{++b++}`) == "bob -"
}

test "no other pair shares a signature" {
  expect authors(`{--a--}{--b--}{++c++}{>>@ann<<}`) == "- ann ann"
  expect authors(`{++a++}{--b--}{>>@ann<<}`) == "- ann"
  expect authors(`{--a--}{~~b~>c~~}{>>@ann<<}`) == "- ann"
  expect authors(`{==a==}{++b++}{>>@ann<<}`) == "- ann"
}

test "a pair may be at any depth, and the marks inside it gain no author" {
  expect authors(`{++a {--big {==red==}--}{++sly++}{>>@ann<<} fox++}{>>@bob<<}`) == "bob ann - ann"
  expect authors(`{++{--a--}++}{++b++}{>>@ann<<}`) == "- - ann"
}

test "only whole marks share a signature" {
  document = parse_lenient(`{--a--}{++b++}{>>@ann<<} {--c--}{++d{>>@bob<<}`)
  expect document.problems.map(problem => problem.fault) == [:unclosed(:insertion)]
  expect authors_in(document) == "ann ann - bob"
}

test "a deletion is given a signature of its own once its insertion is settled" {
  expect parse(correction).text(:marked) == correction
  expect marked_after(parse(correction), 1, :accept) == `The {--quick--}{>>@ann<<}sly fox`
  expect marked_after(parse(correction), 1, :reject) == `The {--quick--}{>>@ann<<} fox`
  expect marked_after(parse(`{--a--}{++{>> @李明： <<}b++}`), 1, :accept) == `{--a--}{>>@李明<<}b`
  expect marked_after(parse(`{--{>>@bob<<}a--}{++b++}{>>@ann<<}`), 1, :accept)
    == `{--{>>@bob<<}a--}b`
}

test "so it is if another insertion comes next, whoever signed that" {
  next = each(`{++c++}`, `{++c++}{>>@ann<<}`, `{++c++}{>>@bob<<}`)
  expect marked_after(parse(`{--a--}{++b++}{>>@ann<<}` + next), 1, :reject)
    == `{--a--}{>>@ann<<}` + next
}

test "a comment about a passage is parted from that signature" {
  expect marked_after(parse(`{--a--}{++b++}{>>@ann<<}{>><<}{>>c<<}`), 1, :reject)
    == `{--a--}{>>@ann<<}{>><<}{>>c<<}`
}

test "a text can need a signature, a parted comment and a split token at once" {
  var document = parse(`{--a--}{++b++}{>>@o'brien<<}{>><<}{>>p<<}{{++x++}--`)
  for id in [1, 3] { document.settle(id, :reject) }
  expect document.text(:marked) == `{--a--}{>>@o'brien<<}{>><<}{>>p<<}{{>><<}--`

  saved = parse(document.text(:marked))
  expect saved.marks()[0].author == "o'brien"
  expect saved.marks()[1].body is :comment(_, :passage(passage))
    and saved.quote(passage) == `{--a--}`
}

fn pair_after(request: Request) -> Text {
  parse(`{--a--}{++b++}{>>@ann<<}c`).annotate("cy", [request]).document.source
}

test "a deletion is given a signature of its own if something new parts it from its insertion" {
  expect pair_after(:reply(Reply { id: 0, words: "No." }))
    == `{--a--}{>>@ann<<}{>>@cy: No.<<}{++b++}{>>@ann<<}c`
  expect pair_after(:edit(Edit { span: Span.empty_at(0), text: "x" }))
    == `{--a--}{>>@ann<<}{++x++}{>>@cy<<}{++b++}{>>@ann<<}c`
  expect pair_after(:remark(Remark { span: Span { start: 0, end: 2 }, words: "Why?" }))
    == `{--a--}{>>@ann<<}{=={++b++}{>>@ann<<}c==}{>>@cy<<}{>>@cy: Why?<<}`
  expect pair_after(:reply(Reply { id: 1, words: "No." }))
    == `{--a--}{++b++}{>>@ann<<}{>>@cy: No.<<}c`
}

test "who signed makes no difference to the original, current or revised text" (
  steps: Steps,
  picks: Picks,
) {
  signed = document_of(steps, picks)
  changes = signed.marks().filter(mark => mark.body is not :comment(_, _))
  for signature in [`{>>@李明<<}`, `{>>unsigned<<}`] {
    var other = parse(signed.source.replace(`{>>@bob<<}`, signature))
    other_changes = other.marks().filter(mark => mark.body is not :comment(_, _))
    for at, change in changes {
      if signed.status(change.id) is some(:settled(decision)) {
        other.settle(other_changes[at].id, decision)
      }
    }

    for view in [View.original, :current, :revised] { expect other.text(view) == signed.text(view) }
  }
}

test "positions map past a signature that was written, and one inside it goes to a neighbor" {
  var document = parse(`{--a--}{++b++}{>>@zoë<<}c`)
  document.settle(1, :accept)
  marked = document.version(:marked)
  revised = document.version(:revised)
  expect marked.text == `{--a--}{>>@zoë<<}bc`
  expect revised.map_span(Span { start: 0, end: 2 }, marked) == Span { start: 18, end: 20 }
  expect marked.map_span(Span { start: 18, end: 20 }, revised) == Span { start: 0, end: 2 }
  expect marked.map_position(11, document.version(:source), :left) == 7
  expect marked.map_position(11, document.version(:source), :right) == 10
}
