// Terms for claims about a text that's made of some of another's bytes. None of this is compiled.

import ./span { Span }

pub spec fn have(spans: [Span], at: Int) -> Bool {
  any span in spans { span.has(at) }
}

// Whether spans are in order, with no overlaps, and none goes past an end.
pub spec fn ascend_to(spans: [Span], end: Int) -> Bool {
  every i, span in spans {
    span.end <= end and every earlier in 0..i { spans[earlier].end <= span.start }
  }
}

// Whether spans have just the bytes that are chosen, once each and in order.
pub spec fn select(spans: [Span], is_chosen: [Bool]) -> Bool {
  ascend_to(spans, is_chosen.size) and every at, chosen in is_chosen { have(spans, at) == chosen }
}
