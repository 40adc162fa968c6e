// Carries a selection across a save, in the way that README.md gives.

import reviewmarks { Document, Span, View, parse }
import ./drawn { Picks, Steps, document_of, pending_ids }

// Takes a span of the old current text to a view of the document that was saved and parsed.
fn carried(span: Span, document: Document, saved: Document, view: View) -> Span? {
  marked = try document.version(:current).map_span(span, document.version(:marked))
  saved.version(:source).map_span(marked, saved.version(view))
}

test "a selection of replaced words comes to their replacement after a save" {
  var document = parse(`{++A ++}{~~quick~>sly~~} fox`)
  document.settle(0, :accept)
  saved = parse(document.text(:marked))
  expect carried(Span { start: 2, end: 7 }, document, saved, :revised) == Span { start: 2, end: 5 }
}

fn spans_in(text: Str) -> List<Span> {
  places = List.filled_by(text.size + 1, at => at).filter(at => text.is_boundary(at))
  places.flat_map(start => places.filter(end => end >= start).map(end => Span { start, end }))
}

test "any selection maps as it would have without the save, even if more is settled after it" (
  steps: Steps,
  picks: Picks,
  later_picks: Picks,
) {
  document = document_of(steps, picks)
  old_ids = pending_ids(document)
  var unsaved = copy document, saved = parse(document.text(:marked))
  for (pick, decision) in later_picks {
    pending = pending_ids(saved)
    if pending.is_empty() { break }
    id = pending[Int(pick) % pending.size]
    saved.settle(id, decision)
    unsaved.settle(old_ids[id], decision)
  }

  current = document.version(:current)
  for (view, target) in [
    (View.source, document.version(:marked)),
    (View.current, unsaved.version(:current)),
    (View.revised, unsaved.version(:revised)),
  ] {
    expect saved.text(view) == target.text
    for span in spans_in(current.text) {
      expect carried(span, document, saved, view) == current.map_span(span, target)
    }
  }
}
