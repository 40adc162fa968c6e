// Runs large texts through every call. Each has a shape that would take quadratic time, or overflow
// the stack, in a careless parser.

import reviewmarks { Decision, Document, Span, Version, View, parse_lenient }

const copies = 200_000

data WrongAnswer { shape: Text, what: Text }
data TooSlow { shape: Text, took: Duration, limit: Duration }

// However the marks are settled, none may be visited again for each one around it.
type Order = at_once | forward | backward | backward_with_gaps | from_the_middle

fn settle_everything(edit document: Document, decision: Decision, order: Order) {
  forward = document.marks().map(mark => mark.id)
  backward = forward.reversed()
  ids = match order {
    :at_once => return document.settle_all(decision)
    :forward => forward
    :backward => backward
    :backward_with_gaps => backward.filter(id => id % 2 == 0) + backward
    :from_the_middle => backward[backward.size / 2..] + forward
  }

  for id in ids {
    if document.status(id) == :pending { document.settle(id, decision) }
  }
}

// Whether ever longer spans from either end of a text reach ever further in the target. In a nest,
// they end inside a great many replacements.
fn spans_grow(from: Version, target: Version) -> Bool {
  var head = Span.empty_at(0), tail = Span.empty_at(target.text.size)
  for size in 1..=min(from.text.size, copies) {
    whole = Span { start: 0, end: from.text.size }
    next_head = from.map_span(whole.up_to(size), target) else return false
    next_tail = from.map_span(Span { ..whole, start: whole.end - size }, target) else return false
    if next_head.end < head.end or next_tail.start > tail.start { return false }
    head = next_head
    tail = next_tail
  }

  true
}

// Returns how long it took, and fails if that's over the limit.
fn check(
  shape: Str,
  limit: Duration,
  source: Str,
  original: Str,
  revised: Str,
  problem_count: Int = 0,
) -> Duration {
  started = Clock.monotonic()
  document = parse_lenient(source)
  if document.problems.size != problem_count { fail WrongAnswer { shape, what: "problems" } }
  for (view, expected) in [
    (View.marked, source),
    (View.original, original),
    (View.revised, revised),
  ] {
    if document.text(view) != expected { fail WrongAnswer { shape, what: view.name } }
  }

  from = document.version(:source)
  target = document.version(:marked)
  for mark in document.marks() {
    if from.map_span(mark.span, target) != mark.span { fail WrongAnswer { shape, what: "a span" } }
  }

  if not spans_grow(document.version(:original), document.version(:revised))
      or not spans_grow(document.version(:revised), document.version(:original)) {
    fail WrongAnswer { shape, what: "a longer span" }
  }

  for (decision, expected) in [(Decision.reject, original), (Decision.accept, revised)] {
    for order in Order.all {
      var settled = copy document
      settle_everything(edit settled, decision, order)
      if settled.text(:marked) != expected {
        fail WrongAnswer { shape, what: "the text after each {decision.name}, {order.name}" }
      }
    }
  }

  took = Clock.monotonic() - started
  Console.print("{shape}: {source.size} bytes in {took}")
  if took > limit { fail TooSlow { shape, took, limit } }
  took
}

fn main() {
  line = `The {~~quick~>slow~~}{>>@ann<<} fox {++ran {--far--}++}{>>@bob: Why?<<} home.` + "\n"
  prose_time = check(
    "prose",
    60s,
    line.repeat(copies),
    "The quick fox  home.\n".repeat(copies),
    "The slow fox ran  home.\n".repeat(copies),
  )

  // The prose measures this machine. The other texts have at most half as many marks, so they're
  // quicker unless their time is quadratic, and then they take dozens of times as long.
  limit = prose_time * 5
  letters = "a".repeat(copies)
  for (shape, opening, closing, original, revised) in [
    ("nested insertions", `{++a`, `++}`, "", letters[..]),
    ("nested deletions", `{--a`, `--}`, letters[..], ""),
    ("nested highlights", `{==a`, `==}`, letters[..], letters[..]),
    ("replacements nested in old text", `{~~a`, `~>b~~}`, letters[..], "b"),
    ("replacements nested in new text", `{~~b~>a`, `~~}`, "b", letters[..]),
    ("nested, with marks in new text", `{~~a`, `~>{++b++}~~}`, letters[..], "b"),
    ("nested, after a mark in old text", `{~~{--b--}~>a`, `~~}`, "b", letters[..]),
    ("changes nested in highlights", `{++a{==`, `==}++}`, "", letters[..]),
    ("nested comments", `{>>a`, `<<}`, "", ""),
  ] {
    _ = check(shape, limit, opening.repeat(copies) + closing.repeat(copies), original, revised)
  }

  crowd = `{--`.repeat(copies) + `{==a==}`.repeat(copies) + `--}`.repeat(copies)
  _ = check("many marks, deep inside", limit, crowd, letters, "")
  _ = check("one long thread", limit, `{++a++}` + `{>>b<<}`.repeat(copies), "", "a")
  _ = check("comments on one line", limit, `a{>>b<<}`.repeat(copies), letters, letters)

  broken = `--}`.repeat(copies) + `{~~a{>>b`.repeat(copies)
  _ = check("broken marks", limit, broken, broken, broken, 3 * copies)
}
