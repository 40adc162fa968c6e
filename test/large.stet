// Runs large texts through every call. Each has a shape that would take quadratic time, or overflow
// the stack, in a careless parser.

import reviewmarks {
  Decision, Document, Edit, Lean, Remark, Reply, Request, Span, Version, View, parse_lenient,
}

const copies = 200_000
const request_count = 100_000

data WrongAnswer { shape: Text, what: Text }
data TooSlow { shape: Text, took: Duration, limit: Duration }

// However the marks are settled, none may be visited again for each one around it.
type Order = at_once | forward | backward | backward_with_gaps | from_the_middle

fn settle_everything(edit document: Document, decision: Decision, order: Order) {
  forward = document.marks().map(mark => mark.id)
  backward = forward.reversed()
  ids = match order {
    :at_once => return document.settle_all(decision)
    :forward => forward
    :backward => backward
    :backward_with_gaps => backward.filter(id => id % 2 == 0) + backward
    :from_the_middle => backward[backward.size / 2..] + forward
  }

  for id in ids {
    if document.status(id) == :pending { document.settle(id, decision) }
  }
}

// Whether ever longer spans from either end of a text reach ever further in the target. In a nest,
// they end inside a great many replacements.
fn spans_grow(from: Version, target: Version) -> Bool {
  var head = Span.empty_at(0), tail = Span.empty_at(target.text.size)
  for size in 1..=min(from.text.size, copies) {
    whole = Span { start: 0, end: from.text.size }
    next_head = from.map_span(whole.up_to(size), target) else return false
    next_tail = from.map_span(Span { ..whole, start: whole.end - size }, target) else return false
    if next_head.end < head.end or next_tail.start > tail.start { return false }
    head = next_head
    tail = next_tail
  }

  true
}

fn positions_keep_order(from: Version, target: Version) -> Bool {
  for lean in Lean.all {
    var previous: Size = 0
    for at in 0..=min(from.text.size, copies) {
      mapped = from.map_position(at, target, lean) else return false
      if mapped < previous { return false }
      previous = mapped
    }
  }

  true
}

// Returns how long it took, and fails if that's over the limit.
fn check(
  shape: Str,
  limit: Duration,
  source: Str,
  original: Str,
  revised: Str,
  problem_count: Int = 0,
) -> Duration {
  started = Clock.monotonic()
  document = parse_lenient(source)
  if document.problems.size != problem_count { fail WrongAnswer { shape, what: "problems" } }
  for (view, expected) in [
    (View.marked, source),
    (View.original, original),
    (View.revised, revised),
  ] {
    if document.text(view) != expected { fail WrongAnswer { shape, what: view.name } }
  }

  from = document.version(:source)
  target = document.version(:marked)
  for mark in document.marks() {
    if from.map_span(mark.span, target) != mark.span { fail WrongAnswer { shape, what: "a span" } }
  }

  for (from_view, to_view) in [(View.original, View.revised), (View.revised, View.original)] {
    (one, other) = (document.version(from_view), document.version(to_view))
    if not spans_grow(one, other) { fail WrongAnswer { shape, what: "a longer span" } }
    if not positions_keep_order(one, other) { fail WrongAnswer { shape, what: "a later position" } }
  }

  for (decision, expected) in [(Decision.reject, original), (Decision.accept, revised)] {
    for order in Order.all {
      var settled = copy document
      settle_everything(edit settled, decision, order)
      if settled.text(:marked) != expected {
        fail WrongAnswer { shape, what: "the text after each {decision.name}, {order.name}" }
      }
    }
  }

  took = Clock.monotonic() - started
  Console.print("{shape}: {source.size} bytes in {took}")
  if took > limit { fail TooSlow { shape, took, limit } }
  took
}

fn change(start: Size, end: Size, text: Str) -> Request {
  :edit(Edit { span: Span { start, end }, text, reason: "Why not?" })
}

fn remark(start: Size, end: Size) -> Request {
  :remark(Remark { span: Span { start, end }, words: "Really?" })
}

fn reply(id: Int) -> Request { :reply(Reply { id, words: "Yes." }) }

// Makes marks, last request first. `revised` is none if the requests overlap.
fn check_requests(
  shape: Str,
  limit: Duration,
  source: Str,
  revised: Text?,
  nth: fn(Size) -> Request,
) {
  document = parse_lenient(source)
  requests = List.filled_by(request_count, index => nth(request_count - 1 - index))
  started = Clock.monotonic()
  made = some(document.annotate("cy", requests)) catch :bad_request(_, :overlaps(_)) { none }
  took = Clock.monotonic() - started
  Console.print("{shape}: {requests.size} requests on {source.size} bytes in {took}")
  if took > limit { fail TooSlow { shape, took, limit } }

  if made?.document.text(:revised) != revised { fail WrongAnswer { shape, what: "revised" } }
  if made is some(annotated) {
    if annotated.document.text(:original) != document.text(:current) {
      fail WrongAnswer { shape, what: "original" }
    }

    by_author = annotated.document.marks().filter(mark => mark.author == "cy").map(mark => mark.id)
    if annotated.ids.flat_map(ids => ids).sorted() != by_author {
      fail WrongAnswer { shape, what: "the ids" }
    }
  }
}

// In each of these, no request may take a step for each mark around it, or each comment after it.
fn check_hard_requests(limit: Duration) {
  letters = "a".repeat(copies)
  added = "b".repeat(request_count)
  deep = `{++`.repeat(copies) + letters + `++}`.repeat(copies)
  check_requests("insertions before a nest", limit, deep, added + letters, _ => change(0, 0, "b"))
  check_requests("remarks deep inside", limit, deep, letters, n => remark(n, n + 1))
  check_requests("remarks across a nest", limit, "b{deep}", none, n => remark(0, n + 2))

  steps = `{++a`.repeat(copies) + `++}`.repeat(copies)
  check_requests("edits down a nest", limit, steps, added, n => change(2 * n, 2 * n + 2, "b"))
  check_requests("edits of everything", limit, steps, none, _ => change(0, copies, ""))

  cut = `{++`.repeat(copies) + `{++a{==a==}++}`.repeat(request_count) + `++}`.repeat(copies)
  check_requests("edits that end marks", limit, cut, added, n => change(2 * n, 2 * n + 2, "b"))

  thread = `{++a++}` + ` {>>b<<}`.repeat(copies)
  spaces = " ".repeat(copies)
  check_requests("replies in one thread", limit, thread, "a{spaces}", n => reply(n))
  check_requests(
    "edits in one thread",
    limit,
    thread,
    "a{added}",
    n => change(2 * n + 1, 2 * n + 3, "b"),
  )
}

// Each deletion shares a signature, and then needs its own. In the nest, a great many marks begin
// between the deletion's opener and its insertion's.
fn check_shared_signatures(limit: Duration) {
  for (shape, opening, closing) in [
    ("pairs in a row", "", `{--a--}`),
    ("pairs nested in deletions", `{--a`, `--}`),
  ] {
    started = Clock.monotonic()
    var document =
      parse_lenient(opening.repeat(copies) + (closing + `{++b++}{>>@ann<<}`).repeat(copies))
    for mark in copy document.marks() {
      if mark.author != "ann" { fail WrongAnswer { shape, what: "an author" } }
      if mark.body is :insertion(_) { document.settle(mark.id, :accept) }
    }

    if document.text(:marked) != opening.repeat(copies) + (closing + `{>>@ann<<}b`).repeat(copies) {
      fail WrongAnswer { shape, what: "marked" }
    }

    took = Clock.monotonic() - started
    Console.print("{shape}: {document.source.size} bytes in {took}")
    if took > limit { fail TooSlow { shape, took, limit } }
  }

  check_requests(
    "replies that part pairs",
    limit,
    `{--a--}{++b++}{>>@ann<<}`.repeat(copies),
    "b".repeat(copies),
    n => reply(2 * n),
  )
}

fn main() {
  line = `The {~~quick~>slow~~}{>>@ann<<} fox {++ran {--far--}++}{>>@bob: Why?<<} home.` + "\n"
  prose_time = check(
    "prose",
    60s,
    line.repeat(copies),
    "The quick fox  home.\n".repeat(copies),
    "The slow fox ran  home.\n".repeat(copies),
  )

  // The prose measures this machine. The other texts have at most half as many marks, so they're
  // quicker unless their time is quadratic, and then they take dozens of times as long.
  limit = prose_time * 5
  letters = "a".repeat(copies)
  for (shape, opening, closing, original, revised) in [
    ("nested insertions", `{++a`, `++}`, "", letters[..]),
    ("nested deletions", `{--a`, `--}`, letters[..], ""),
    ("nested highlights", `{==a`, `==}`, letters[..], letters[..]),
    ("replacements nested in old text", `{~~a`, `~>b~~}`, letters[..], "b"),
    ("replacements nested in new text", `{~~b~>a`, `~~}`, "b", letters[..]),
    ("nested, with marks in new text", `{~~a`, `~>{++b++}~~}`, letters[..], "b"),
    ("nested, after a mark in old text", `{~~{--b--}~>a`, `~~}`, "b", letters[..]),
    ("changes nested in highlights", `{++a{==`, `==}++}`, "", letters[..]),
    ("nested comments", `{>>a`, `<<}`, "", ""),
  ] {
    _ = check(shape, limit, opening.repeat(copies) + closing.repeat(copies), original, revised)
  }

  crowd = `{--`.repeat(copies) + `{==a==}`.repeat(copies) + `--}`.repeat(copies)
  _ = check("many marks, deep inside", limit, crowd, letters, "")
  _ = check("one long thread", limit, `{++a++}` + `{>>b<<}`.repeat(copies), "", "a")
  _ = check("comments on one line", limit, `a{>>b<<}`.repeat(copies), letters, letters)

  broken = `--}`.repeat(copies) + `{~~a{>>b`.repeat(copies)
  _ = check("broken marks", limit, broken, broken, broken, 3 * copies)

  // Every other line has a request. A line has 4 marks, and 24 bytes of revised text.
  plain = "The slow fox ran  home.\n"
  check_requests(
    "prose",
    limit,
    line.repeat(copies),
    "The slow hen  home.\n{plain.repeat(5)}So {plain.repeat(2)}".repeat(copies / 8),
    n => match n % 4 {
      0 => change(48 * n + 9, 48 * n + 16, "hen")
      1 => remark(48 * n + 6, 48 * n + 12)
      2 => reply(8 * n)
      else => change(48 * n, 48 * n, "So ")
    },
  )

  check_hard_requests(limit)
  check_shared_signatures(limit)
}
