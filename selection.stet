// Terms for claims about a text that's made of some of another's bytes. None of this is compiled.

import ./span { Span }

// The bytes of a source that are chosen, in order.
pub spec fn selected(source: [u8], is_chosen: [Bool]) -> [u8] {
  last = is_chosen.size - 1
  if last < 0 { return [] }
  selected(source, is_chosen[..last])
    + if is_chosen[last] and last < source.size { [source[last]] } else { [] }
}

// The bytes of each span, one after another.
pub spec fn joined(source: [u8], spans: [Span]) -> [u8] {
  last = spans.last() else return []
  joined(source, spans[..spans.size - 1])
    + if last.end <= source.size { source[last.start..last.end] } else { [] }
}

pub spec fn have(spans: [Span], at: Int) -> Bool {
  any span in spans { span.has(at) }
}

pub spec fn none_is_empty(spans: [Span]) -> Bool {
  every span in spans { span.start < span.end }
}

// Whether spans are in order, with no overlaps, and none goes past an end.
pub spec fn ascend_to(spans: [Span], end: Int) -> Bool {
  every i, span in spans {
    span.end <= end and every earlier in 0..i { spans[earlier].end <= span.start }
  }
}

// Whether spans have just the bytes that are chosen, once each and in order.
pub spec fn select(spans: [Span], is_chosen: [Bool]) -> Bool {
  ascend_to(spans, is_chosen.size) and every at, chosen in is_chosen { have(spans, at) == chosen }
}

pub proof fn joined_is_selected(source: [u8], spans: [Span], is_chosen: [Bool]) {
  require is_chosen.size <= source.size, select(spans, is_chosen)
  claim joined(source, spans) == selected(source, is_chosen)

  if spans.last() is some(last) {
    earlier = spans[..spans.size - 1]
    joined_is_selected(source, earlier, is_chosen[..last.start])
    chosen_run_is_added(source, is_chosen[..last.end], last.start)
    other_run_is_skipped(source, is_chosen, last.end)
  }
}

pub proof fn chosen_run_is_added(source: [u8], is_chosen: [Bool], start: Int) {
  require 0 <= start <= is_chosen.size <= source.size
  require every at in start..is_chosen.size { is_chosen[at] }
  claim selected(source, is_chosen)
    == selected(source, is_chosen[..start]) + source[start..is_chosen.size]
}

proof fn other_run_is_skipped(source: [u8], is_chosen: [Bool], start: Int) {
  require 0 <= start <= is_chosen.size, every at in start..is_chosen.size { not is_chosen[at] }
  claim selected(source, is_chosen) == selected(source, is_chosen[..start])
}
