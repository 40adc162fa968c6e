// Runs large texts through every call. Each has a shape that would take quadratic time, or overflow
// the stack, in a careless parser.

import reviewmarks { View, parse_lenient }

const copies = 200_000

data WrongAnswer { shape: Text, what: Text }

fn check(shape: Str, source: Str, original: Str, revised: Str, problem_count: Int = 0) {
  started = Clock.monotonic()
  var document = parse_lenient(source)
  if document.problems.size != problem_count { fail WrongAnswer { shape, what: "problems" } }
  for (view, expected) in [
    (View.marked, source),
    (View.original, original),
    (View.revised, revised),
  ] {
    if document.text(view) != expected { fail WrongAnswer { shape, what: view.name } }
  }

  from = document.version(:source)
  target = document.version(:marked)
  for mark in document.marks() {
    if from.map_span(mark.span, target) != mark.span { fail WrongAnswer { shape, what: "a span" } }
  }

  for id in 0..document.marks().size {
    if document.status(id) == :pending { document.settle(id, :reject) }
  }

  if document.text(:marked) != original { fail WrongAnswer { shape, what: "the rejected text" } }
  Console.print("{shape}: {source.size} bytes in {Clock.monotonic() - started}")
}

fn main() {
  check(
    "prose",
    "The {`{~~quick~>slow~~}{>>@ann<<}`} fox {`{++ran {--far--}++}{>>@bob: Why?<<}`} home.\n".repeat(
      copies
    ),
    "The quick fox  home.\n".repeat(copies),
    "The slow fox ran  home.\n".repeat(copies),
  )

  letters = "a".repeat(copies)
  check("nested insertions", `{++a`.repeat(copies) + `++}`.repeat(copies), "", letters)
  check("nested deletions", `{--a`.repeat(copies) + `--}`.repeat(copies), letters, "")
  check("one long thread", `{++a++}` + `{>>b<<}`.repeat(copies), "", "a")
  check("comments on one line", `a{>>b<<}`.repeat(copies), letters, letters)

  broken = `--}`.repeat(copies) + `{~~a{>>b`.repeat(copies)
  check("broken marks", broken, broken, broken, 3 * copies)
}
