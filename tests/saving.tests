// Carries a selection across a save, in the way that README.md gives.

import reviewmarks { Document, Span, parse }

// Takes a span of one document's current text to the revised text of the one that was saved from
// it.
fn carried(span: Span, document: Document, saved: Document) -> Span? {
  marked = try document.version(:current).map_span(span, document.version(:marked))
  saved.version(:source).map_span(marked, saved.version(:revised))
}

test "a selection of replaced words comes to their replacement after a save" {
  var document = parse(`{++A ++}{~~quick~>sly~~} fox`)
  document.settle(0, :accept)
  saved = parse(document.text(:marked))
  expect carried(Span { start: 2, end: 7 }, document, saved) == Span { start: 2, end: 5 }
}
