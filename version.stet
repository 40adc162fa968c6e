// One text of a document, and where each part of it came from in the source.

part proofs/version

import ./digest { Digest }
import ./selection { ascend_to, have, joined, none_is_empty }
import ./span { Span }
import ./writer { Part, extras_follow_copies, has_no_signature, origins_of }

// A position lies between two characters, which may not be next to each other in another version.
// This says which of them it stays with.
pub type Lean = left | right

// A replacement of which a version has only one side. Both spans are in the source.
pub data Choice { replacement: Span, discarded: Span }

// Each span in `runs` is a place in `text`, and was copied from the place in the source that has
// the same index in `origins`. Both lists are in order, and only separators and signatures lie
// between runs.
pub type Version {
  pub readonly text: Text,
  runs: List<Span>,
  origins: List<Span>,
  source_size: Size,
  source_digest: Digest,
  choices: List<Choice>,  // In the order of their discarded sides, which don't overlap.
}
  claim ascend_to(@runs, @text.size) and ascend_to(@origins, @source_size)
  claim @runs.size == @origins.size and every i, run in @runs { run.size() == @origins[i].size() }
  claim are_separated_or_signed(@text.bytes, @runs)
  claim @source_size == 0 or none_is_empty(@origins)
  claim are_left_out(@choices, @origins) and are_in_source_order(@choices)

pub fn assemble(source: Str, digest: Digest, parts: [Part], take choices: List<Choice>) -> Version {
  proved require ascend_to(origins_of(parts), source.size) and extras_follow_copies(parts)
  proved require source.is_empty() or none_is_empty(origins_of(parts))
  proved require are_left_out(choices, origins_of(parts)) and are_in_source_order(choices)
  claim result.chosen() == choices
  claim result.is_made_of(source.bytes, origins_of(parts)) and result.has_digest(digest)
  claim result.copied_text() == joined(source.bytes, origins_of(parts))
  claim if has_no_signature(parts) {
    result.adds_only_separators()
      and (parts.has(:separator) or result.text.bytes == result.copied_text())
  }

  var text = "", runs = List<Span>(), origins = List<Span>()
  for done, part in parts {
    // Adding to the text leaves the runs so far as they were.
    invariant are_copies(text.bytes, runs, source.bytes, origins)
      and are_separated_or_signed(text.bytes, runs)
    invariant origins == origins_of(parts[..done]) and ascend_to(runs, text.size)
    invariant if done > 0 and parts[done - 1] is :copied(_) { runs.last()?.end == text.size }
    invariant if done > 0 and parts[done - 1] is :signature(_) {
      runs.last() is some(run) and is_signature_or_nothing(text.bytes, run.end, text.size)
    }

    invariant if has_no_signature(parts) {
      are_separated(text.bytes, runs)
        and (parts[..done].has(:separator) or text.bytes == joined(source.bytes, origins))
    }

    start = text.size
    part.spell(source, edit text)
    if part is :copied(origin) {
      runs.push(Span { start, end: text.size })
      origins.push(origin)
    }
  }

  proof copies_join_alike(text.bytes, runs, source.bytes, origins)
  Version { text, runs, origins, source_size: source.size, source_digest: digest, choices }
}

// Returns the place in `target` that matches a byte offset in this version, or none if the offset
// is outside the text or inside a character, or the versions were parsed from different texts.
// Marks may have been settled in between. A position in text that the target lacks goes to where
// that text would be. But if each version has just its own side of a replacement, a position that
// leans into one end of this side goes to that end of the target's.
pub fn Version.map_position(self, position: Int, target: Version, lean: Lean = :right) -> Size? {
  // The byte that the position stays with is this far before it.
  spec back = if lean == :left { 1 } else { 0 }

  claim (result is not none)
    == (@source_digest == target.source_digest
      and 0 <= position <= @text.size
      and @text.is_boundary(position))
  claim if result is some(mapped) { mapped <= target.text.size }
  claim if result is some(mapped) {
    every there in 0..target.text.size {
      if @shares(position - back, target, there) { mapped == there + back }
    }
  }

  // proved.stet has this in terms of a document's marks.
  claim if result is some(mapped) {
    every choice in target.choices {
      if @has_just(choice.discarded, choice.replacement)
          and @is_edge_of(position, lean, choice.replacement) {
        every there in 0..=target.text.size {
          if target.is_edge_of(there, lean, choice.replacement) { mapped == there }
        }
      }
    }
  }

  if @source_digest != target.source_digest { return none }
  if not 0 <= position <= @text.size or not @text.is_boundary(position) { return none }

  proof @edges_are_found(position, lean, target)
  in_source = carry(position, @runs, @origins, @source_size, lean)
  place = @replacement_edge(position, in_source, lean, target) else in_source
  carry(place, target.origins, target.runs, target.text.size, lean)
}

// Returns the span of `target` that matches one of this version, or none if either end can't be
// mapped. It includes what the target has added inside the span, but not at its ends, and is empty
// if nothing is left. If the span has the whole of one side of a replacement, and each version has
// just its own side, it also includes the whole of the target's. An empty span goes where a
// position that leans left does.
pub fn Version.map_span(self, span: Span, target: Version) -> Span? {
  claim (result is not none) == (@source_digest == target.source_digest and span.fits(@text))
  claim if result is some(mapped) and span.is_empty() {
    mapped.is_empty() and @map_position(span.start, target, :left) == mapped.start
  }

  claim if result is some(mapped) {
    every first in 0..target.text.size {
      every last in first..target.text.size {
        if @shares(span.start, target, first) and @shares(span.end - 1, target, last) {
          mapped.start == first and mapped.end == last + 1
        }
      }
    }
  }

  // proved.stet has this in terms of a document's marks.
  claim if result is some(mapped) {
    every choice in target.choices {
      if @has_just(choice.discarded, choice.replacement) and @selects(span, choice.replacement) {
        target.selects(mapped, choice.replacement)
      }
    }
  }

  if @source_digest != target.source_digest or not span.fits(@text) { return none }
  if span.is_empty() {
    return Span.empty_at(try @map_position(span.start, target, :left))
  }

  var start = carry(span.start, @runs, @origins, @source_size, :right)
  var end = carry(span.end, @runs, @origins, @source_size, :left)

  proof @whole_sides_are_found(span, target.choices)

  // A replacement that has neither the span's first byte nor its last is all inside it, or outside.
  for origin in [start, end - 1] {
    if target.replacement_discarding(origin) is some(replacement) and @has_all(span, replacement) {
      start = min(start, replacement.start)
      end = max(end, replacement.end)
    }
  }

  target.text_between(start, end)
}

// Returns where a replacement starts or ends in the source, if a position leans into that end of a
// side that the target has discarded. `in_source` is the position's own place in the source.
fn Version.replacement_edge(
  self,
  position: Size,
  in_source: Size,
  lean: Lean,
  target: Version,
) -> Size? {
  neighbor = if lean == :left { in_source - 1 } else { in_source }
  replacement = try target.replacement_discarding(neighbor)

  // If this version has both sides, `own` takes in the tokens, so the position is at neither end.
  own = @text_between(replacement.start, replacement.end)

  // The position leans toward a character in `own`, so it can only be outside `own` if just
  // separators and written signatures lie between. It then goes with that character, which is why
  // these aren't `==`. If it stayed behind, mapped positions would fall out of order.
  match lean {
    :right => if position <= own.start { replacement.start } else { none }
    :left => if position >= own.end { replacement.end } else { none }
  }
}

// Returns the outermost replacement that left a byte of the source out of this version.
fn Version.replacement_discarding(self, origin: Int) -> Span? {
  claim every choice in @choices {
    if choice.discarded.has(origin) { result == choice.replacement }
  }

  claim result is none or not have(@origins, origin)

  choice = try @choices.get(@choices.partition_point(choice => choice.discarded.end <= origin))
  if choice.discarded.has(origin) { choice.replacement } else { none }
}

// Whether this version has something of a replacement, and all of that is in a span. If it has both
// sides, that takes in the tokens too, so one side isn't enough.
fn Version.has_all(self, span: Span, replacement: Span) -> Bool {
  own = @text_between(replacement.start, replacement.end)
  not own.is_empty() and span.start <= own.start and own.end <= span.end
}

// Returns the span of this version that came from between two positions in the source.
fn Version.text_between(self, start: Size, end: Size) -> Span {
  last = carry(end, @origins, @runs, @text.size, :left)
  Span { start: min(carry(start, @origins, @runs, @text.size, :right), last), end: last }
}

// Takes a position from one text to another, given the spans that they have in common.
fn carry(position: Size, from: [Span], to: [Span], to_size: Size, lean: Lean) -> Size {
  spec byte = if lean == :left { position - 1 } else { position }

  proved require from.size == to.size and every i, span in from { span.size() == to[i].size() }
  proved require ascend_to(from, Int.max_value()) and ascend_to(to, to_size)
  claim result <= to_size
  claim keeps_sides(from, position, to, result)

  // The result leans on a byte that the texts have in common, if there's one on that side.
  claim if none_is_empty(to) {
    if lean == :left {
      result == 0 or have(to, result - 1)
    } else {
      result == to_size or have(to, result)
    }
  }

  claim every i, span in from {
    if span.has(byte) { result - to[i].start == position - span.start }
  }

  match lean {
    :left => {
      before = from.partition_point(span => span.start < position)
      if before == 0 { return 0 }
      to[before - 1].end - max(from[before - 1].end - position, 0)
    }
    :right => {
      next = from.partition_point(span => span.end <= position)
      if next == from.size { return to_size }
      to[next].start + max(position - from[next].start, 0)
    }
  }
}

// The rest of this file has the terms that claims use. None of it is compiled.

// Whether spans of the source have nothing of the sides that were discarded.
pub spec fn are_left_out(choices: [Choice], spans: [Span]) -> Bool {
  every choice in choices {
    every at in choice.discarded.start..choice.discarded.end { not have(spans, at) }
  }
}

pub spec fn are_in_source_order(choices: [Choice]) -> Bool {
  every i, choice in choices {
    every earlier in 0..i { choices[earlier].discarded.end <= choice.discarded.start }
  }
}

// Whether a text is just its runs, with at most one separator after each.
spec fn are_separated(text: [u8], runs: [Span]) -> Bool {
  (runs.first()?.start else text.size) == 0 and every i, run in runs {
    next = runs.get(i + 1)?.start else text.size
    next == run.end or (next == run.end + 6 and appears_at(text, `{>><<}`, run.end))
  }
}

// The same, but there may also be a signature directly after each run.
spec fn are_separated_or_signed(text: [u8], runs: [Span]) -> Bool {
  (runs.first()?.start else text.size) == 0 and every i, run in runs {
    next = runs.get(i + 1)?.start else text.size
    is_signature_or_nothing(text, run.end, next)
      or (is_signature_or_nothing(text, run.end, next - 6) and appears_at(text, `{>><<}`, next - 6))
  }
}

spec fn is_signature_or_nothing(text: [u8], start: Int, end: Int) -> Bool {
  end == start
    or (end >= start + 7 and appears_at(text, `{>>@`, start) and appears_at(text, `<<}`, end - 3))
}

internal spec fn Version.adds_only_separators(self) -> Bool { are_separated(@text.bytes, @runs) }

// The text without the separators and signatures that were put in it.
pub spec fn Version.copied_text(self) -> [u8] { joined(@text.bytes, @runs) }

// Whether the byte at a position is a copy of one in the source.
pub spec fn Version.copies(self, position: Int, origin: Int) -> Bool {
  any i, run in @runs {
    run.has(position) and origin - @origins[i].start == position - run.start
  }
}

// Whether a byte of this version and one of another are copies of the same byte of the source.
pub spec fn Version.shares(self, position: Int, other: Version, there: Int) -> Bool {
  any origin in 0..@source_size { @copies(position, origin) and other.copies(there, origin) }
}

// Whether a span of this version has every byte that came from a part of the source.
internal spec fn Version.selects(self, span: Span, part: Span) -> Bool {
  every position in 0..@text.size {
    every origin in part.start..part.end {
      if @copies(position, origin) { span.has(position) }
    }
  }
}

// Whether this version has something of one side of a replacement, and nothing else of it.
internal spec fn Version.has_just(self, side: Span, replacement: Span) -> Bool {
  replacement.encloses(side)
    and (any origin in side.start..side.end { @has_byte(origin) })
    and every origin in replacement.start..replacement.end {
      side.has(origin) or not @has_byte(origin)
    }
}

// Whether a position leans right on the first byte that this version has from a part of the source,
// or left on the last.
internal spec fn Version.is_edge_of(self, position: Int, lean: Lean, part: Span) -> Bool {
  byte = if lean == :left { position - 1 } else { position }
  (any origin in part.start..part.end { @copies(byte, origin) }) and every other in 0..@text.size {
    every origin in part.start..part.end {
      if @copies(other, origin) {
        if lean == :left { other <= byte } else { other >= byte }
      }
    }
  }
}

internal spec fn Version.has_byte(self, origin: Int) -> Bool {
  any position in 0..@text.size { @copies(position, origin) }
}

internal spec fn Version.chosen(self) -> [Choice] { @choices }

internal spec fn Version.has_digest(self, digest: Digest) -> Bool { @source_digest == digest }

// Whether this was made from just these spans of a source.
pub spec fn Version.is_made_of(self, source: [u8], spans: [Span]) -> Bool {
  @origins == spans
    and @source_size == source.size
    and are_copies(@text.bytes, @runs, source, spans)
}

// Whether each byte that's said to be a copy is the same as the one in a source.
pub spec fn Version.is_copied_from(self, source: [u8]) -> Bool {
  @source_size == source.size and every position in 0..@text.size {
    every origin in 0..source.size {
      if @copies(position, origin) { @text.bytes[position] == source[origin] }
    }
  }
}

// Whether each run of a text has the same bytes as its origin in the source.
spec fn are_copies(text: [u8], runs: [Span], source: [u8], origins: [Span]) -> Bool {
  runs.size == origins.size and every i, run in runs {
    run.end <= text.size
      and origins[i].end <= source.size
      and run.size() == origins[i].size()
      and every at in run.start..run.end { text[at] == source[origins[i].start + at - run.start] }
  }
}
