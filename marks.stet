// What a mark says, and how marks are read from a text's pieces.

import ./pieces { Piece }
import ./span { Span }
import ./tokens { Kind }

// Marks are numbered from 0, in the order in which they begin.
pub type Id = Size

pub type Decision = accept | reject

// Each span is the text between two of the mark's tokens, along with any marks inside it.
pub type Body =
  | insertion(Span)
  | deletion(Span)
  | replacement(Span, Span)  // The old text, and then the new.
  | highlight(Span)

// Spans are positions in the source. A mark's own span runs from its opener to its closer.
pub data Mark { id: Id, span: Span, body: Body }

// Returns the text that a decision throws away.
pub fn Mark.discarded_by(self, decision: Decision) -> Span? {
  match @body {
    :insertion(added) => if decision == :reject { added } else { none }
    :deletion(removed) => if decision == :accept { removed } else { none }
    :replacement(removed, added) => if decision == :accept { removed } else { added }
    :highlight(_) => none
  }
}

// Returns the marks in the order of their ids, and records which one owns each piece of markup.
pub fn find(edit pieces: [Piece]) -> List<Mark> {
  var finder = Finder {}
  for edit piece in pieces {
    piece.owner = match piece.role {
      :markup(:opener(kind)) => finder.begin(kind, piece.span)
      :markup(:arrow) => finder.divide(piece.span)
      :markup(:closer(_)) => finder.finish(piece.span)
      :text | :comment | :separator | :faulty(_, _) | :unused(_) => none
    }
  }

  take finder.marks
}

// `open` has the marks whose closers are still to come, with the innermost last. Until a mark is
// finished, its spans only say where they start.
type Finder { marks: List<Mark> = [], open: List<Id> = [] }

fn Finder.begin(edit self, kind: Kind, opener: Span) -> Id {
  inside = Span.empty_at(opener.end)
  body: Body = match kind {
    :insertion => :insertion(inside)
    :deletion => :deletion(inside)
    :replacement => :replacement(inside, inside)
    :highlight => :highlight(inside)
    :comment => panic("a comment is a single piece")
  }

  id = @marks.size
  @marks.push(Mark { id, span: opener, body })
  @open.push(id)
  id
}

fn Finder.divide(edit self, arrow: Span) -> Id {
  id = @open.last() else panic("markup nests properly")
  :replacement(removed, _) = @marks[id].body else panic("only a replacement has an arrow")
  @marks[id].body = :replacement(removed.up_to(arrow.start), Span.empty_at(arrow.end))
  id
}

fn Finder.finish(edit self, closer: Span) -> Id {
  id = @open.pop() else panic("markup nests properly")
  edit mark = @marks[id]
  mark.span = mark.span.up_to(closer.end)
  mark.body = match mark.body {
    :insertion(added) => :insertion(added.up_to(closer.start))
    :deletion(removed) => :deletion(removed.up_to(closer.start))
    :replacement(removed, added) => :replacement(removed, added.up_to(closer.start))
    :highlight(passage) => :highlight(passage.up_to(closer.start))
  }

  id
}
