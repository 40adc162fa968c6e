// What a mark says, and how it bears on other marks.

import ./span { Span }

// Marks are numbered from 0, in the order in which they begin.
pub type Id = Size

pub type Decision = accept | reject

// Each span is the text between two of the mark's tokens, along with any marks inside it.
pub type Body =
  | insertion(Span)
  | deletion(Span)
  | replacement(Span, Span)  // The old text, and then the new.
  | highlight(Span)
  | comment(Span, Subject)  // The comment's words, without its author's name.

// What a comment is about: a change or a highlight, or else the passage before it.
pub type Subject = mark(Id) | passage(Span)

// The change that a mark is inside, and the decision on it that keeps the text around that mark.
pub data Dependency { change: Id, needs: Decision }

// Spans are positions in the source. A mark's own span runs from its opener to its closer.
pub data Mark {
  id: Id,
  span: Span,
  body: Body,
  depends_on: Dependency?,  // The innermost change that this mark is inside.
  author: Text? = none,
  comments: List<Id> = [],  // The comments whose subject is this mark.
}

// Returns the text that a decision throws away.
pub fn Mark.discarded_by(self, decision: Decision) -> Span? {
  match @body {
    :insertion(added) => if decision == :reject { added } else { none }
    :deletion(removed) => if decision == :accept { removed } else { none }
    :replacement(removed, added) => if decision == :accept { removed } else { added }
    :highlight(_) | :comment(_, _) => none
  }
}

// Whether a decision on this mark would drop another.
pub fn Mark.drops(self, decision: Decision, other: Mark) -> Bool {
  @comments.has(other.id) or (@discarded_by(decision) is some(text) and text.has(other.span.start))
}

// Whether two marks can both be settled in any way, and in either order.
pub fn Mark.is_independent_of(self, other: Mark) -> Bool {
  @id != other.id and not @can_drop(other) and not other.can_drop(self)
}

fn Mark.can_drop(self, other: Mark) -> Bool { @drops(:accept, other) or @drops(:reject, other) }

// Whether marks are numbered in the order in which they begin, and each comes before its own text
// and its comments, and after the change that it depends on.
pub spec fn are_in_order(marks: [Mark]) -> Bool {
  every i, mark in marks {
    mark.id == i
      and mark.comes_first()
      and (mark.depends_on is not some(outer) or outer.change < i)
      and every j in 0..i { marks[j].span.start < mark.span.start }
  }
}

spec fn Mark.comes_first(self) -> Bool {
  (every comment in @comments { comment > @id }) and match @body {
    :insertion(text) | :deletion(text) => text.start > @span.start
    :replacement(removed, added) => removed.start > @span.start and added.start > @span.start
    :highlight(_) | :comment(_, _) => true
  }
}
