// Describes each mark in a few words.
fn Document.summary(self) -> List<Text> {
  @marks().map(
    mark => (if mark.author is some(name) { "{name}: " } else { "" }) + match mark.body {
      :insertion(added) => "add {@quote(added)}"
      :deletion(removed) => "remove {@quote(removed)}"
      :replacement(removed, added) => "change {@quote(removed)} to {@quote(added)}"
      :highlight(passage) => "highlight {@quote(passage)}"
      :comment(words, :mark(id)) => "'{@quote(words)}' on {id}"
      :comment(words, :passage(passage)) => "'{@quote(words)}' on '{@quote(passage)}'"
    }
  )
}

test "marks are listed in the order in which they begin" {
  document = parse(`A {~~big {--red --}~>small~~} {==café==}{++!++}`)
  expect document.summary()
    == [`change big {--red --} to small`, "remove red ", "highlight café", "add !"]
  expect document.marks().map(mark => mark.id) == [0, 1, 2, 3]
  expect document.quote(document.marks()[1].span) == `{--red --}`
}

test "a broken mark is reported with its line and column" {
  source = "one\r\ndéjà \{--vu\n\{++new++} \{~~x~~} ==}"
  expect parse(source) fails BrokenMarks { .. }

  document = parse_lenient(source)
  expect document.summary() == ["add new"]
  expect document.problems.map(problem => document.quote(problem.span)) == [`{--`, `{~~`, `==}`]
  expect document.problems.map(problem => "{problem}") == [
    `line 2, column 6: this {-- isn't closed by a --}`,
    `line 3, column 11: this replacement has no ~>`,
    `line 3, column 19: this ==} isn't directly inside a {==`,
  ]
}

test "the failure's message lists every problem" {
  message = {
    _ = parse(`{~~a~>b~>c~~}{>>`)
    "parsed"
  } catch e {
    "{e}"
  }

  expect message
    == `line 1, column 1: this replacement has more than one ~>; `
      + `line 1, column 14: this {>> isn't closed by a <<}`
}

fn Document.statuses(self) -> List<Status> { @review.statuses }

test "rejecting an insertion drops the suggestions inside it" {
  var document = parse(`{++a {--b {++c++}--}++}{--d--}`)
  document.settle(1, :accept)
  document.settle(0, :reject)
  expect document.statuses() == [:settled(:reject), :dropped, :dropped, :pending]
}

test "accepting an insertion leaves the suggestions inside it pending" {
  var document = parse(`{++a {--b--}++}`)
  document.settle(0, :accept)
  expect document.statuses() == [:settled(:accept), :pending]
}

test "settling a replacement drops the suggestions on the side that loses" {
  var accepted = parse(`{~~{++a++}~>{--b--}~~}`), rejected = copy accepted
  accepted.settle(0, :accept)
  rejected.settle(0, :reject)
  expect accepted.statuses() == [:settled(:accept), :dropped, :pending]
  expect rejected.statuses() == [:settled(:reject), :pending, :dropped]
}

test "only a pending mark can be settled" {
  var document = parse(`{--{++a++}--}`)
  document.settle(0, :accept)
  expect document.settle(0, :reject) fails :already_settled(0, :accept)
  expect document.settle(1, :accept) fails :already_dropped(1)
  expect document.settle(2, :accept) fails :unknown_mark(2)
  expect document.settle(-1, :accept) fails :unknown_mark(-1)
  expect document.statuses() == [:settled(:accept), :dropped]
  expect document.status(1) == :dropped and document.status(2) is none
}

test "a refusal says what became of the mark" {
  var document = parse(`{++a++}{++{--b--}++}`)
  document.settle(0, :accept)
  document.settle(1, :reject)
  var messages = List<Text>()
  for id in 0..4 {
    document.settle(id, :accept) catch e { messages.push("{e}") }
  }

  expect messages == [
    "mark 0 was already accepted",
    "mark 1 was already rejected",
    "mark 2 was dropped along with what it belonged to",
    "there's no mark 3",
  ]
}

test "settling all the marks leaves earlier decisions alone" {
  var document = parse(`{++a++}{++{--b--}++}{==c==}`)
  document.settle(0, :accept)
  document.settle_all(:reject)
  expect document.statuses() == [:settled(:accept), :settled(:reject), :dropped, :settled(:reject)]
}

test "the original has none of the suggestions, and the revised text has them all" {
  document =
    parse(`A {~~big {--red --}~>small~~} {==café==}{>>Which?<<}{++!{--!--}++}{--{++?++}.--}`)
  expect document.text(:original) == "A big red  café."
  expect document.text(:revised) == "A small café!"
}

test "the current and revised texts follow the decisions, and the original doesn't" {
  var document = parse(`{++a++}{++b++}{++c++}{--x--}{--y--}{--z--}`)
  for id in [0, 3] { document.settle(id, :accept) }
  for id in [1, 4] { document.settle(id, :reject) }
  expect document.text(:original) == "xyz"
  expect document.text(:current) == "ayz"
  expect document.text(:revised) == "acy"
}

test "a text without a whole mark is the same in every view" {
  source = each(
    "",
    " \\ \{ } ~> \r\n",
    `keep {--all of this`,
    `{--keep {++this--}`,
    `{++keep {--this++}`,
    `{>>keep this`,
    `{~~keep~>this`,
    `{~~keep this~~}`,
    `{~~keep~>all~>this~~}`,
    `{--keep pages 1{--}2`,
  )

  var document = parse_lenient(source)
  document.settle_all(each(Decision.all))
  expect document.text(each(View.all)) == source
}

test "whole marks still work after an unclosed one" {
  document = parse_lenient(`a {--b {--c--} {>>d {>>e<<} {++f++}`)
  expect document.text(:original) == `a {--b c {>>d  `
  expect document.text(:revised) == `a {--b  {>>d  f`
}

test "a comment is attached to the change or highlight that it follows" {
  document = parse(`{--a--}{>>why?<<} {>> too long <<} and {==b {++c++}==} {>>nice<<}`)
  expect document.summary()
    == ["remove a", "'why?' on 0", "'too long' on 0", `highlight b {++c++}`, "add c", "'nice' on 3"]
  expect document.marks().map(mark => mark.comments) == [[1, 2], [], [], [5], [], []]
}

test "a comment at the start of a mark's text is attached to that mark" {
  expect parse(`{++a++}{--{>>b<<}c--}`).summary()[2] == "'b' on 1"
  expect parse(`{~~{++a++}~> {>>b<<}c~~}`).summary()[2] == "'b' on 0"
}

test "so it goes with either decision on that mark, whatever its dependencies say" {
  var document = parse(`{++{>>Check this<<}Sales rose.++}`)
  expect document.dependencies(1) == [needs(0, :accept)]
  document.settle(0, each(Decision.all))
  expect document.status(1) == :dropped
}

test "any other comment is attached to the passage before it" {
  expect parse("One.\r\n  Two, \{>>a<<}\{>>b<<} three. \r\n\r\n\{>>c<<}").summary()
    == ["'a' on 'Two,'", "'b' on 'Two,'", "'c' on 'three.'"]
  expect parse(`A {++new++} word.{>>a<<}`).summary()[1] == `'a' on 'A {++new++} word.'`
  expect parse("\{++new++}\n\{>>a<<}").summary()[1] == `'a' on '{++new++}'`
  expect parse(`{>>a<<}b`).summary() == ["'a' on ''"]
}

test "a passage runs on over a mark's comments and their line breaks, but not over a passage's" {
  expect parse("\{==a==}\{>>x\ny<<} b\{>>p<<} c\{>>q<<}").summary()[2..]
    == ["'p' on '\{==a==}\{>>x\ny<<} b'", "'q' on 'c'"]
}

test "a passage never begins or ends with a signature or a mark's comment" {
  expect parse(`a {++b++}{>>@ann<<}{>><<}{>>p<<}`).summary()[1] == `'p' on 'a {++b++}'`
  expect parse("a\n\{++b++}\{>>why<<}\n\{>>p<<}").summary()[2] == `'p' on '{++b++}'`
  expect parse("a\n\{++++}\{>>why<<}\n\{>>p<<}").summary()[2] == "'p' on 'a'"
}

test "text that's inserted between two comments about a passage becomes the later one's" {
  expect parse(`a{>>p<<} {>>q<<}`).summary() == ["'p' on 'a'", "'q' on 'a'"]
  expect parse(`a{>>p<<}{++b++}{>><<} {>>q<<}`).summary()
    == ["'p' on 'a'", "add b", `'q' on '{++b++}'`]
}

test "a separator parts a comment or a signature from the mark before it" {
  expect parse(`{++a++}{>><<}{>>b<<}`).summary() == ["add a", `'b' on '{++a++}'`]
  expect parse(`{++a++}{>><<} {>>@ann<<}`).summary() == ["add a", `ann: '' on '{++a++}'`]
  expect parse(`{++a++}{>>b<<}{>><<}{>>c<<}`).summary() == ["add a", "'b' on 0", `'c' on '{++a++}'`]
  expect parse(`a{--{>><<}{>>b<<}c--}`).summary()[1] == `'b' on 'a{--'`
}

test "a line with nothing but a mark's token isn't a passage" {
  expect parse("\{--\nOld.\n--}\n\{>>a<<}").summary()[1] == "'a' on 'Old.'"
  expect parse("Intro.\n\{++\n\{>>a<<}\nNew.\n++}").summary()[1] == "'a' on 'Intro.'"
}

test "a comment can begin with its author's name" {
  expect parse(`{>>@ann: see: this<<}{>> @zoë.b@x.org:ok <<}{>>@ann<<}`).summary()
    == ["ann: 'see: this' on ''", "zoë.b@x.org: 'ok' on ''", "ann: '' on ''"]

  words = each("@bob can you check: this?", "@bob?", "@: x", "@", "note: x", "")
  expect parse("\{>>{words} <<}").summary() == ["'{words}' on ''"]
}

test "a name by itself signs a mark, and a reply doesn't" {
  expect parse(`{++a++}{>>@bob: no<<}`).summary() == ["add a", "bob: 'no' on 0"]
  expect parse(`{++a++}{>>@bob: no<<}{>>@ann<<}{>>@cy<<}`).summary()
    == ["ann: add a", "bob: 'no' on 0", "cy: '' on 0"]
}

test "a reply in another script is a comment, and doesn't sign the mark" {
  reply = each("@李明，这里不对：请删除。", "@田中\u{3000}確認して", "@bob\u{a0}look", "@bob—why…")
  expect parse("\{++a++}\{>>{reply}<<}\{>>@ann<<}").summary() == ["ann: add a", "'{reply}' on 0"]
}

test "a full-width colon ends a name, and any later colon is among the words" {
  expect parse(`{++a++}{>>@ann<<}{>>@李明：这里不对<<}{>>@bob: a：b<<}{>>注意：不对<<}`).summary()
    == ["ann: add a", "李明: '这里不对' on 0", "bob: 'a：b' on 0", "'注意：不对' on 0"]
  expect parse(`{>>@李明：a:b<<}{>>@李明：：<<}{>>@：a<<}`).summary()
    == ["李明: 'a:b' on ''", "李明: '：' on ''", "'@：a' on ''"]
}

test "a name with only a full-width colon after it signs a mark, and a reply doesn't" {
  expect parse(`{++a++}{>>@李明：<<}`).summary() == ["李明: add a"]
  expect parse(`{++a++}{>>@李明：这里不对，请删除。<<}{>>@ann<<}`).summary()
    == ["ann: add a", "李明: '这里不对，请删除。' on 0"]
}

test "a mark's comments go when it's settled, and a passage's stay" {
  var document = parse(`{++a{>>b<<}++}{>>c<<}{>>d<<} e{>>f<<}`)
  document.settle(0, :accept)
  expect document.statuses() == [:settled(:accept), :pending, :dropped, :dropped, :pending]
}

test "a comment on the line after a deletion outlives it, and then goes to the text before" {
  var document = parse("One.\n\{--Two.--}\n\{>>why?<<}")
  document.settle(0, :accept)
  expect document.status(1) == :pending
  expect parse(document.text(:marked)).summary() == ["'why?' on 'One.'"]
}

test "one unbroken word after an @ is a name" {
  name = each("bob...", "李明请看")
  expect parse("\{++a++}\{>>@{name}<<}").summary() == ["{name}: add a"]
}

test "a look-alike in code closes a mark that was left open, even paragraphs later" {
  expect parse("\{--a\n\n`\{i--}`").summary() == ["remove a\n\n`\{i"]
}

fn needs(change: Id, decision: Decision) -> Dependency { Dependency { change, needs: decision } }

test "a mark depends on each change that it's inside, and not on a highlight" {
  document = parse(`{++{=={~~{--a--}~>{--{++b++}--}~~}==}++}{--c--}`)
  expect document.marks()[0].depends_on is none and document.marks()[6].depends_on is none
  expect document.marks()[2].depends_on == needs(0, :accept)
  expect document.dependencies(3) == [needs(2, :reject), needs(0, :accept)]
  expect document.dependencies(5) == [needs(4, :reject), needs(2, :accept), needs(0, :accept)]
  expect document.dependencies(7) is none
}

test "marks are independent unless one can drop the other" {
  marks = copy parse(`{++{--a--}{--b--}++}{>>c<<}{=={++d++}==}`).marks()
  expect marks[0].drops(:reject, marks[1]) and not marks[0].drops(:accept, marks[1])
  for first in marks {
    for second in marks {
      is_linked = min(first.id, second.id) == 0 and max(first.id, second.id) <= 3
      expect first.is_independent_of(second) == (first.id != second.id and not is_linked)
    }
  }
}
