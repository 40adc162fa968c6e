// Carries a selection across a save, in the way that README.md gives.

import reviewmarks { Document, Span, parse }
import ./drawn { Picks, Steps, document_of }
import ./helpers { pending_ids }

test "a selection of replaced words comes to their replacement after a save" {
  var document = parse(`{++A ++}{~~quick~>sly~~} fox`)
  document.settle(0, :accept)
  saved = parse(document.text(:marked))
  selection = Span { start: 2, end: 7 }
  expect selection.text_in(document.text(:current)) == "quick"
  expect saved.version(:original).map_span(selection, saved.version(:revised))
    == Span { start: 2, end: 5 }
}

test "a selection of new words comes to the old ones, before a save and after it" {
  var document = parse(`{--Oh, --}{~~quick~>sly~~} fox`)
  document.settle(0, :reject)
  saved = parse(document.text(:marked))
  (sly, quick) = (Span { start: 4, end: 7 }, Span { start: 4, end: 9 })
  expect document.version(:revised).map_span(sly, document.version(:current)) == quick
  expect saved.version(:revised).map_span(sly, saved.version(:original)) == quick
}

test "a signature that was written at the end of a side is part of it once it's saved" {
  var unsaved = parse(`{~~x~>{--a--}{++b++}{>>@ann<<}~~}`)
  unsaved.settle(2, :reject)
  saved = parse(unsaved.text(:marked))
  expect whole_after_accepting(unsaved) == `{--a--}`
  expect whole_after_accepting(saved) == `{--a--}{>>@ann<<}`
}

// Returns what the whole original maps to in the marked text, once the first mark is accepted.
fn whole_after_accepting(take document: Document) -> Text {
  document.settle(0, :accept)
  original = document.version(:original)
  marked = document.version(:marked)
  span = original.map_span(Span { start: 0, end: original.text.size }, marked) else panic("a span")
  span.text_in(marked.text)
}

fn spans_in(text: Str) -> List<Span> {
  places = List.filled_by(text.size + 1, at => at).filter(at => text.is_boundary(at))
  places.flat_map(start => places.filter(end => end >= start).map(end => Span { start, end }))
}

test "any selection maps as it would have without the save, even if more is settled after it" (
  steps: Steps,
  picks: Picks,
  later_picks: Picks,
) {
  document = document_of(steps, picks)
  old_ids = pending_ids(document)
  just_saved = parse(document.text(:marked))
  var unsaved = copy document, saved = copy just_saved
  for (pick, decision) in later_picks {
    pending = pending_ids(saved)
    if pending.is_empty() { break }
    id = pending[Int(pick) % pending.size]
    saved.settle(id, decision)
    unsaved.settle(old_ids[id], decision)
  }

  for (from, same) in [
    (document.version(:current), just_saved.version(:original)),
    (document.version(:revised), just_saved.version(:revised)),
  ] {
    expect same.text == from.text
    for (target, new_target) in [
      (document.version(:marked), saved.version(:source)),
      (document.version(:current), saved.version(:original)),
      (unsaved.version(:current), saved.version(:current)),
      (unsaved.version(:revised), saved.version(:revised)),
    ] {
      expect new_target.text == target.text
      for span in spans_in(from.text) {
        expect same.map_span(span, new_target) == from.map_span(span, target)
      }
    }
  }
}
