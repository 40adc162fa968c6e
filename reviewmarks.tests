// Describes each mark in a few words.
fn Document.summary(self) -> List<Text> {
  @marks().map(mark => match mark.body {
    :insertion(added) => "add {@quote(added)}"
    :deletion(removed) => "remove {@quote(removed)}"
    :replacement(removed, added) => "change {@quote(removed)} to {@quote(added)}"
    :highlight(passage) => "highlight {@quote(passage)}"
  })
}

test "marks are listed in the order in which they begin" {
  document = parse(`A {~~big {--red --}~>small~~} {==café==}{++!++}`)
  expect document.summary()
    == [`change big {--red --} to small`, "remove red ", "highlight café", "add !"]
  expect document.marks().map(mark => mark.id) == [0, 1, 2, 3]
  expect document.quote(document.marks()[1].span) == `{--red --}`
}

test "a broken mark is reported with its line and column" {
  source = "one\r\ndéjà \{--vu\n\{++new++} \{~~x~~} ==}"
  expect parse(source) fails BrokenMarks { .. }

  document = parse_lenient(source)
  expect document.summary() == ["add new"]
  expect document.problems.map(problem => document.quote(problem.span)) == [`{--`, `{~~`, `==}`]
  expect document.problems.map(problem => "{problem}") == [
    `line 2, column 6: this {-- isn't closed by a --}`,
    `line 3, column 11: this replacement has no ~>`,
    `line 3, column 19: this ==} isn't directly inside a {==`,
  ]
}

test "the failure's message lists every problem" {
  message = {
    _ = parse(`{~~a~>b~>c~~}{>>`)
    "parsed"
  } catch e {
    "{e}"
  }

  expect message
    == `line 1, column 1: this replacement has more than one ~>; `
      + `line 1, column 14: this {>> isn't closed by a <<}`
}

fn Document.statuses(self) -> List<Status> { @review.statuses }

test "rejecting an insertion drops the suggestions inside it" {
  var document = parse(`{++a {--b {++c++}--}++}{--d--}`)
  document.settle(1, :accept)
  document.settle(0, :reject)
  expect document.statuses() == [:settled(:reject), :dropped, :dropped, :pending]
}

test "accepting an insertion leaves the suggestions inside it pending" {
  var document = parse(`{++a {--b--}++}`)
  document.settle(0, :accept)
  expect document.statuses() == [:settled(:accept), :pending]
}

test "settling a replacement drops the suggestions on the side that loses" {
  var accepted = parse(`{~~{++a++}~>{--b--}~~}`), rejected = copy accepted
  accepted.settle(0, :accept)
  rejected.settle(0, :reject)
  expect accepted.statuses() == [:settled(:accept), :dropped, :pending]
  expect rejected.statuses() == [:settled(:reject), :pending, :dropped]
}

test "only a pending mark can be settled" {
  var document = parse(`{--{++a++}--}`)
  document.settle(0, :accept)
  expect document.settle(0, :reject) fails :already_settled(0, :accept)
  expect document.settle(1, :accept) fails :already_dropped(1)
  expect document.settle(2, :accept) fails :unknown_mark(2)
  expect document.settle(-1, :accept) fails :unknown_mark(-1)
  expect document.statuses() == [:settled(:accept), :dropped]
  expect document.status(1) == :dropped and document.status(2) is none
}

test "settling all the marks leaves earlier decisions alone" {
  var document = parse(`{++a++}{++{--b--}++}{==c==}`)
  document.settle(0, :accept)
  document.settle_all(:reject)
  expect document.statuses() == [:settled(:accept), :settled(:reject), :dropped, :settled(:reject)]
}

test "the original has none of the suggestions, and the revised text has them all" {
  document =
    parse(`A {~~big {--red --}~>small~~} {==café==}{>>Which?<<}{++!{--!--}++}{--{++?++}.--}`)
  expect document.text(:original) == "A big red  café."
  expect document.text(:revised) == "A small café!"
}

test "the current and revised texts follow the decisions, and the original doesn't" {
  var document = parse(`{++a++}{++b++}{++c++}{--x--}{--y--}{--z--}`)
  for id in [0, 3] { document.settle(id, :accept) }
  for id in [1, 4] { document.settle(id, :reject) }
  expect document.text(:original) == "xyz"
  expect document.text(:current) == "ayz"
  expect document.text(:revised) == "acy"
}

test "a text without a whole mark is the same in every view" {
  source = each(
    "",
    " \\ \{ } ~> \r\n",
    `keep {--all of this`,
    `{--keep {++this--}`,
    `{++keep {--this++}`,
    `{>>keep this`,
    `{~~keep~>this`,
    `{~~keep this~~}`,
    `{~~keep~>all~>this~~}`,
    `{--keep pages 1{--}2`,
  )

  var document = parse_lenient(source)
  document.settle_all(each(Decision.all))
  expect document.text(each(View.all)) == source
}

test "whole marks still work after an unclosed one" {
  document = parse_lenient(`a {--b {--c--} {>>d {>>e<<} {++f++}`)
  expect document.text(:original) == `a {--b c {>>d  `
  expect document.text(:revised) == `a {--b  {>>d  f`
}
