// Checks the rules that must always hold when marks are made, and that positions carry over.
// Nothing here knows where a new mark should go.

import reviewmarks { Decision, Document, Edit, Request, Span, parse }
import ./drawn { Picks, Steps, Wishes, document_of, requests_of }
import ./helpers { after_settling, describe_pending, pending_ids }

// Leaves out each request that overlaps an earlier one.
fn accepted(document: Document, requests: [Request]) -> List<Request> {
  var kept = List<Request>()
  for request in requests {
    kept.push(request)
    _ = document.annotate("ann", kept) catch e {
      expect e is :bad_request(_, :overlaps(_))
      _ = kept.pop()
    }
  }

  kept
}

fn edits_among(requests: [Request]) -> List<Edit> {
  requests.filter_map(request => if request is :edit(change) { some(change) } else { none })
}

fn with_edits(text: Str, edits: [Edit]) -> Text {
  var edited = "", done: Size = 0
  for Edit { span, text: new_text, .. } in edits.sorted_by(e => (e.span.start, e.span.end)) {
    edited += text[done..span.start] + new_text
    done = span.end
  }

  edited + text[done..]
}

test "the revised text has just the edits, and the original is the old current text" (
  steps: Steps,
  picks: Picks,
  wishes: Wishes,
) {
  before = document_of(steps, picks)
  requests = accepted(before, requests_of(wishes, before))
  after = before.annotate("ann", requests).document
  expect after.problems.is_empty()
  expect after.text(:revised) == with_edits(before.text(:revised), edits_among(requests))
  expect after.text(:original) == before.text(:current)
}

test "older marks are unchanged as the new ones are settled, even with a save after each" (
  steps: Steps,
  picks: Picks,
  wishes: Wishes,
  decisions: [(u8, Decision); 5],
) {
  before = document_of(steps, picks)
  expected = describe_pending(before)
  made = before.annotate("ann", accepted(before, requests_of(wishes, before)))
  new_ids = made.ids.flat_map(ids => ids.map(id => Int(id)))
  var after = copy made.document
  for turn in 0..=new_ids.size {
    expect describe_pending(after, left_out: new_ids) == expected

    pending = pending_ids(after)
    saved_ids = new_ids.filter_map(id => pending.find(id).map(at => Int(at)))
    expect describe_pending(parse(after.text(:marked)), left_out: saved_ids) == expected

    if saved_ids.is_empty() { break }
    (pick, decision) = decisions[turn % 5]
    after.settle(pending[saved_ids[Int(pick) % saved_ids.size]], decision)
  }
}

// Returns the span of the revised text that rejecting a mark would take out.
fn added_by(document: Document, id: Int) -> Span? {
  added = try document.marks()[id].discarded_by(:reject)
  document.version(:source).map_span(added, document.version(:revised))
}

test "rejecting an older change leaves nothing of an edit to words that were all inside it" (
  steps: Steps,
  picks: Picks,
) {
  before = document_of(steps, picks)
  revised = before.text(:revised)
  for order, id in pending_ids(before) {
    added = added_by(before, id) else continue
    expected = after_settling(before, id, :reject).text(:revised)
    for start in added.start..added.end {
      for end in start + 1..=added.end {
        span = Span { start, end }
        if not span.fits(revised) { continue }

        made = before.annotate("ann", [:edit(Edit { span, text: "new", reason: "why" })])
        older = pending_ids(made.document).filter(other => not made.ids[0].has(other))
        after = after_settling(made.document, older[order], :reject)
        expect after.text(:revised) == expected
        expect made.ids[0].all(new_id => after.status(new_id) == :dropped)
      }
    }
  }
}

// This is the README's way.
test "a position in text that wasn't edited is carried over to the same character" (
  steps: Steps,
  picks: Picks,
  wishes: Wishes,
) {
  before = document_of(steps, picks)
  requests = accepted(before, requests_of(wishes, before))
  made = before.annotate("ann", requests)
  var undone = copy made.document
  for id in made.ids.flat_map(ids => ids) {
    if undone.status(id) == :pending { undone.settle(id, :reject) }
  }

  from = undone.version(:revised)
  target = made.document.version(:revised)
  expect from.text == before.text(:revised)

  edits = edits_among(requests)
  for at in 0..from.text.size {
    if not from.text.is_boundary(at) or edits.any(change => change.span.has(at)) { continue }
    earlier = edits.filter(change => change.span.end <= at)
    growth = earlier.sum(change => change.text.size - change.span.size())
    expect from.map_position(at, target) == at + growth
  }
}
