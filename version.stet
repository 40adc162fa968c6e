// One text of a document, and where each part of it came from in the source.

import ./span { Span }
import ./tokens
import ./writer { Part }

// A position lies between two characters, which may not be next to each other in another version.
// This says which of them it stays with.
pub type Lean = left | right

// Each span in `runs` is a place in `text`, and was copied from the place in the source that has
// the same index in `origins`. Both lists are in order, and only separators lie between runs.
pub type Version {
  pub readonly text: Text,
  runs: List<Span>,
  origins: List<Span>,
  source_size: Size,
}

pub fn assemble(source: Str, parts: [Part]) -> Version {
  var text = "", runs = List<Span>(), origins = List<Span>()
  for part in parts {
    match part {
      :separator => text.add(tokens.separator)
      :copied(origin) => {
        start = text.size
        text.add(origin.text_in(source))
        runs.push(Span { start, end: text.size })
        origins.push(origin)
      }
    }
  }

  Version { text, runs, origins, source_size: source.size }
}

// Returns the place in `target` that matches a byte offset in this version, or none if the offset
// is outside the text or inside a character. A position in text that the target lacks goes to where
// that text would be. Both versions have to come from one document, but marks may have been settled
// in between.
pub fn Version.map_position(self, position: Int, target: Version, lean: Lean = :right) -> Size? {
  if not 0 <= position <= @text.size or not @text.is_boundary(position) { return none }
  in_source = carry(position, @runs, @origins, @source_size, lean)
  carry(in_source, target.origins, target.runs, target.text.size, lean)
}

// Returns the span of `target` that matches one of this version, or none if either end isn't a
// position here. It includes what the target has added inside the span, but not at its ends, and is
// empty if nothing is left.
pub fn Version.map_span(self, span: Span, target: Version) -> Span? {
  start = try @map_position(span.start, target, :right)
  end = try @map_position(span.end, target, :left)
  Span { start: min(start, end), end }
}

// Takes a position from one text to another, given the spans that they have in common.
fn carry(position: Size, from: [Span], to: [Span], to_size: Size, lean: Lean) -> Size {
  match lean {
    :left => {
      before = from.partition_point(span => span.start < position)
      if before == 0 { return 0 }
      to[before - 1].end - max(from[before - 1].end - position, 0)
    }
    :right => {
      next = from.partition_point(span => span.end <= position)
      if next == from.size { return to_size }
      to[next].start + max(position - from[next].start, 0)
    }
  }
}
