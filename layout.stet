// Finds where a position or a span of the revised text lies among the pending marks.

import ./finder { is_about_passage }
import ./marks { Id, Mark }
import ./pieces { Piece }
import ./span { Span }
import ./threads { thread_ends }
import ./tokens { Kind, Token }

// A piece of the source that the revised text has.
type Run {
  span: Span,      // In the revised text.
  origin: Size,    // Where it starts in the source.
  innermost: Id?,  // The innermost mark that it's in, which may be a highlight.

  // Where in the source the text before it ends and its own marks begin. That's at the opener of
  // the outermost mark that has it but not the run before, or else at its origin.
  entry: Size,

  // Whether a token or a comment about a passage lies between it and the run before. Other comments
  // don't count, since they move up to their marks if they're in the way.
  is_cut_off: Bool,
}

// What a mark covers of each text.
pub data Extent { revised: Span, source: Span }

// A change or a highlight, and the innermost one around it.
type Branch { kind: Kind, extent: Extent, outer: Id? }

pub type Layout {
  pub readonly source: Str,
  pub readonly pieces: [Piece],  // Those of the marked text.
  pub readonly marks: [Mark],
  pub readonly thread_ends: List<Size>,
  pub readonly revised: Text,
  runs: List<Run>,
  branches: Map<Id, Branch>,
}

pub fn Layout.new(source: Str, pieces: [Piece], marks: [Mark]) -> Layout {
  var revised = "", runs = List<Run>(), branches = Map<Id, Branch>()
  var open = List<(Id, Size)>(), hidden_until: Size = 0  // Each open mark has its revised start.

  // These are about what has come since the last run.
  var least_depth: Size = 0, is_cut_off = false
  for piece in pieces {
    if piece.role is :markup(_) or is_about_passage(piece, marks) { is_cut_off = true }
    match piece.role {
      :markup(:opener(_)) => {
        id = piece.owner else panic("markup has an owner")
        open.push((id, revised.size))
        if marks[id].discarded_by(:accept) is some(text) {
          hidden_until = max(hidden_until, text.end)
        }
      }
      :markup(:closer(kind)) => {
        (id, start) = open.pop() else panic("markup nests properly")
        extent = Extent { revised: Span { start, end: revised.size }, source: marks[id].span }
        branches[id] = Branch { kind, extent, outer: open.last()?.0 }
        least_depth = min(least_depth, open.size)
      }
      :text if piece.span.start >= hidden_until => {
        start = revised.size
        revised.add(piece.span.text_in(source))
        runs.push(Run {
          span: Span { start, end: revised.size },
          origin: piece.span.start,
          innermost: open.last()?.0,
          entry: if open.get(least_depth) is some((id, _)) {
            marks[id].span.start
          } else {
            piece.span.start
          },
          is_cut_off,
        })

        least_depth = open.size
        is_cut_off = false
      }
      else => {}
    }
  }

  Layout {
    source,
    pieces,
    marks,
    thread_ends: thread_ends(source, pieces, marks),
    revised,
    runs,
    branches,
  }
}

// Returns where in the source the new text for a span goes. That's as late as it can be without
// leaving a mark that has the whole span, or entering one that lacks the character on either side.
pub fn Layout.insertion_point(self, span: Span) -> Size {
  if @innermost_around(span) is some(mark) and mark.extent.revised.end == span.end {
    return mark.extent.source.end - Token.closer(mark.kind).size()
  }

  run = @runs.get(@run_with(span.end)) else return @source.size
  if span.end == run.span.start { run.entry } else { run.in_source(span.end) }
}

// Returns the innermost mark that has a span's first and last characters. It takes a step for each
// mark that has only the last, and spans that don't overlap have no such mark in common.
fn Layout.innermost_around(self, span: Span) -> Branch? {
  if span.is_empty() { return none }

  var around = @runs[@run_with(span.end - 1)].innermost
  while around is some(id) {
    branch = @branches.get(id) else panic("every mark is closed")
    if branch.extent.revised.has(span.start) { return branch }
    around = branch.outer
  }

  none
}

// Returns where in the source a reply to a pending mark goes, which is at the end of a piece.
pub fn Layout.reply_point(self, id: Id) -> Size {
  last = @pieces.partition_point(piece => piece.span.end < @marks[id].span.end)
  @pieces[@thread_ends[last]].span.end
}

// Returns the parts of the source that hold a span's text, and that no token or comment cuts.
pub fn Layout.stretches(self, span: Span) -> List<Span> {
  var stretches = List<Span>()
  if span.is_empty() { return stretches }
  for run in @runs[@run_with(span.start)..@run_with(span.end - 1) + 1] {
    end = run.in_source(min(span.end, run.span.end))
    if not run.is_cut_off and edit stretches.last() is some(last) {
      last = last.up_to(end)
    } else {
      stretches.push(Span { start: run.in_source(max(span.start, run.span.start)), end })
    }
  }

  stretches
}

// Returns a span along with the whole of each mark that has just one of its first and last
// characters. It takes a step for each of those marks.
pub fn Layout.widened(self, span: Span) -> Extent {
  require not span.is_empty()

  first = @runs[@run_with(span.start)]
  last = @runs[@run_with(span.end - 1)]
  var extent = Extent {
    revised: span,
    source: Span { start: first.in_source(span.start), end: last.in_source(span.end) },
  }

  for run in [first, last] {
    var around = run.innermost
    while around is some(id) {
      branch = @branches.get(id) else panic("every mark is closed")
      if branch.extent.revised.has(span.start) and branch.extent.revised.has(span.end - 1) { break }
      extent = Extent {
        revised: hull(extent.revised, branch.extent.revised),
        source: hull(extent.source, branch.extent.source),
      }

      around = branch.outer
    }
  }

  extent
}

fn hull(a: Span, b: Span) -> Span {
  Span { start: min(a.start, b.start), end: max(a.end, b.end) }
}

// Returns the index of the run that has a byte of the revised text.
fn Layout.run_with(self, position: Size) -> Size {
  @runs.partition_point(run => run.span.end <= position)
}

fn Run.in_source(self, position: Size) -> Size { @origin + position - @span.start }
