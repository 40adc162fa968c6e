// Finds where a position or a span of the revised text lies among the pending marks.

import ./finder { is_about_passage }
import ./marks { Id, Mark }
import ./pieces { Piece }
import ./span { Span }
import ./threads { thread_ends }
import ./tokens { Kind, Token }

// A piece of the source that the revised text has.
type Run {
  span: Span,    // In the revised text.
  origin: Size,  // Where it starts in the source.

  // Whether a token or a comment about a passage lies between it and the run before. Other comments
  // don't count, since they move up to their marks if they're in the way.
  is_cut_off: Bool,
}

// What a mark covers of each text.
pub data Extent { revised: Span, source: Span }

// How the pending changes and highlights nest, and where each run lies among them.
type Tree { branches: List<Branch>, leaves: List<Leaf> }

// A change or a highlight, and the index of the innermost one around it.
type Branch { kind: Kind, extent: Extent, outer: Size? }

// The branches around the run that has the same index.
type Leaf {
  innermost: Size?,
  entered: Size?,  // The outermost one that has this run, but not the run before.
}

pub type Layout {
  pub readonly source: Str,
  pub readonly pieces: [Piece],  // Those of the marked text.
  pub readonly marks: [Mark],
  pub readonly thread_ends: List<Size>,
  pub readonly revised: Text,
  runs: List<Run>,
  tree: Tree,
}

pub fn Layout.new(source: Str, pieces: [Piece], marks: [Mark]) -> Layout {
  runs = runs_of(pieces, marks)
  Layout {
    source,
    pieces,
    marks,
    thread_ends: thread_ends(source, pieces, marks),
    revised: text_of(runs, source),
    tree: tree_of(pieces, runs),
    runs,
  }
}

// Returns the pieces of text that would be left if every pending change were accepted.
fn runs_of(pieces: [Piece], marks: [Mark]) -> List<Run> {
  var runs = List<Run>(), hidden_until: Size = 0, is_cut_off = false
  for piece in pieces {
    match piece.role {
      :markup(:opener(_)) => {
        is_cut_off = true
        id = piece.owner else panic("markup has an owner")
        if marks[id].discarded_by(:accept) is some(text) {
          hidden_until = max(hidden_until, text.end)
        }
      }
      :markup(_) => is_cut_off = true
      :comment if is_about_passage(piece, marks) => is_cut_off = true
      :text if piece.span.start >= hidden_until => {
        start = runs.last()?.span.end else 0
        span = Span { start, end: start + piece.span.size() }
        runs.push(Run { span, origin: piece.span.start, is_cut_off })
        is_cut_off = false
      }
      else => {}
    }
  }

  runs
}

fn text_of(runs: [Run], source: Str) -> Text {
  var text = ""
  for run in runs { text.add(source[run.origin..run.in_source(run.span.end)]) }
  text
}

fn tree_of(pieces: [Piece], runs: [Run]) -> Tree {
  // `here` is the leaf that a run would have if it came next, at `position` in the revised text.
  var tree = Tree { branches: [], leaves: [] }
  var here = Leaf { innermost: none, entered: none }, position: Size = 0
  for piece in pieces {
    match piece.role {
      :markup(:opener(kind)) => {
        index = tree.branches.size
        extent = Extent { revised: Span.empty_at(position), source: piece.span }
        tree.branches.push(Branch { kind, extent, outer: here.innermost })
        here = Leaf { innermost: index, entered: here.entered else index }
      }
      :markup(:closer(_)) => {
        index = here.innermost else panic("markup nests properly")
        edit branch = tree.branches[index]
        branch.extent.revised.end = position
        branch.extent.source.end = piece.span.end
        here.innermost = branch.outer
        if here.entered == index { here.entered = none }
      }
      :text if runs.get(tree.leaves.size) is some(run) and run.origin == piece.span.start => {
        tree.leaves.push(here)
        here.entered = none
        position = run.span.end
      }
      else => {}
    }
  }

  tree
}

// Returns where in the source the new text for a span goes. That's as late as it can be without
// leaving a mark that has the whole span, or entering one that lacks the character on either side.
pub fn Layout.insertion_point(self, span: Span) -> Size {
  if not span.is_empty()
      and @walk_out(span.end - 1, span).enclosing is some(mark)
      and mark.extent.revised.end == span.end {
    return mark.extent.source.end - Token.closer(mark.kind).size()
  }

  next = @run_with(span.end)
  run = @runs.get(next) else return @source.size
  if span.end == run.span.start and @tree.leaves[next].entered is some(index) {
    return @tree.branches[index].extent.source.start
  }

  run.in_source(span.end)
}

// Returns where in the source a reply to a pending mark goes, which is at the end of a piece.
pub fn Layout.reply_point(self, id: Id) -> Size {
  last = @pieces.partition_point(piece => piece.span.end < @marks[id].span.end)
  @pieces[@thread_ends[last]].span.end
}

// Returns the parts of the source that hold a span's text, and that no token or comment cuts.
pub fn Layout.stretches(self, span: Span) -> List<Span> {
  var stretches = List<Span>()
  if span.is_empty() { return stretches }
  for run in @runs[@run_with(span.start)..@run_with(span.end - 1) + 1] {
    end = run.in_source(min(span.end, run.span.end))
    if not run.is_cut_off and edit stretches.last() is some(last) {
      last = last.up_to(end)
    } else {
      stretches.push(Span { start: run.in_source(max(span.start, run.span.start)), end })
    }
  }

  stretches
}

// Returns a span along with the whole of each mark that has just one of its first and last
// characters. It takes a step for each of those marks.
pub fn Layout.widened(self, span: Span) -> Extent {
  require not span.is_empty()

  first = @runs[@run_with(span.start)]
  last = @runs[@run_with(span.end - 1)]
  var extent = Extent {
    revised: span,
    source: Span { start: first.in_source(span.start), end: last.in_source(span.end) },
  }

  for byte in [span.start, span.end - 1] {
    mark = @walk_out(byte, span).crossed else continue
    extent = Extent {
      revised: hull(extent.revised, mark.extent.revised),
      source: hull(extent.source, mark.extent.source),
    }
  }

  extent
}

// The marks around one of a span's first and last characters.
type Walk {
  crossed: Branch?,    // The outermost that lacks the other character.
  enclosing: Branch?,  // The innermost that has both.
}

// Walks out from a span's first or last byte. It takes a step for each mark that has only that one,
// and spans that don't overlap have no such mark in common at the same end.
fn Layout.walk_out(self, from: Size, span: Span) -> Walk {
  var crossed: Branch? = none, around = @tree.leaves[@run_with(from)].innermost
  while around is some(index) {
    branch = @tree.branches[index]
    if branch.extent.revised.has(span.start) and branch.extent.revised.has(span.end - 1) {
      return Walk { crossed, enclosing: branch }
    }

    crossed = branch
    around = branch.outer
  }

  Walk { crossed, enclosing: none }
}

fn hull(a: Span, b: Span) -> Span {
  Span { start: min(a.start, b.start), end: max(a.end, b.end) }
}

// Returns the index of the run that has a byte of the revised text.
fn Layout.run_with(self, position: Size) -> Size {
  @runs.partition_point(run => run.span.end <= position)
}

fn Run.in_source(self, position: Size) -> Size { @origin + position - @span.start }
