// What a mark says, and how it bears on other marks.

import ./span { Span }
import ./tokens { Kind, Token }

// Marks are numbered from 0, in the order in which they begin.
pub type Id = Size

pub type Decision = accept | reject

// Each span is the text between two of the mark's tokens, along with any marks inside it.
pub type Body =
  | insertion(Span)
  | deletion(Span)
  | replacement(Span, Span)  // The old text, and then the new.
  | highlight(Span)
  | comment(Span, Subject)  // The comment's words, without its author's name.

// What a comment is about: a change or a highlight, or else the passage before it.
pub type Subject = mark(Id) | passage(Span)

// The change that a mark is inside, and the decision on it that keeps the text around that mark.
pub data Dependency { change: Id, needs: Decision }

// Spans are positions in the source. A mark's own span runs from its opener to its closer.
pub data Mark {
  id: Id,
  span: Span,
  body: Body,
  depends_on: Dependency?,  // The innermost change that this mark is inside.
  author: Text? = none,
  comments: List<Id> = [],  // The comments whose subject is this mark.
}

// Returns the text that a decision throws away.
pub fn Mark.discarded_by(self, decision: Decision) -> Span? {
  match @body {
    :insertion(added) => if decision == :reject { added } else { none }
    :deletion(removed) => if decision == :accept { removed } else { none }
    :replacement(removed, added) => if decision == :accept { removed } else { added }
    :highlight(_) | :comment(_, _) => none
  }
}

// Whether a decision on this mark would drop another.
pub fn Mark.drops(self, decision: Decision, other: Mark) -> Bool {
  @comments.has(other.id) or (@discarded_by(decision) is some(text) and text.has(other.span.start))
}

// Whether two marks can both be settled in any way, and in either order.
pub fn Mark.is_independent_of(self, other: Mark) -> Bool {
  @id != other.id and not @can_drop(other) and not other.can_drop(self)
}

fn Mark.can_drop(self, other: Mark) -> Bool { @drops(:accept, other) or @drops(:reject, other) }

// Whether marks are numbered in the order in which they begin, and each comes before its own text
// and its comments, and after the change that it depends on.
pub spec fn are_in_order(marks: [Mark]) -> Bool {
  every i, mark in marks {
    mark.id == i
      and mark.comes_first()
      and (mark.depends_on is not some(outer) or outer.change < i)
      and every j in 0..i { marks[j].span.start < mark.span.start }
  }
}

spec fn Mark.comes_first(self) -> Bool {
  (every comment in @comments { comment > @id }) and match @body {
    :insertion(text) | :deletion(text) => text.start > @span.start
    :replacement(removed, added) => removed.start > @span.start and added.start > @span.start
    :highlight(_) | :comment(_, _) => true
  }
}

pub spec fn Mark.kind(self) -> Kind {
  match @body {
    :insertion(_) => :insertion
    :deletion(_) => :deletion
    :replacement(_, _) => :replacement
    :highlight(_) => :highlight
    :comment(_, _) => :comment
  }
}

// Whether the source has this mark's opener and closer at its ends, and its texts are just what
// lies between its tokens.
pub spec fn Mark.is_whole_in(self, source: [u8]) -> Bool {
  Token.opener(@kind()).is_at(source, @span.start)
    and Token.closer(@kind()).is_at(source, @span.end - 3)
    and match @body {
      :insertion(text) | :deletion(text) | :highlight(text) =>
        text.start == @span.start + 3 and text.end == @span.end - 3
      :replacement(removed, added) => removed.start == @span.start + 3
        and Token.arrow.is_at(source, removed.end)
        and added.start == removed.end + 2
        and added.end == @span.end - 3
      :comment(_, _) => @span.size() >= 6
    }
}

// Whether a span is within one of this mark's texts. A comment's words don't count.
pub spec fn Mark.encloses(self, inner: Span) -> Bool {
  match @body {
    :insertion(text) | :deletion(text) | :highlight(text) => text.encloses(inner)
    :replacement(removed, added) => removed.encloses(inner) or added.encloses(inner)
    :comment(_, _) => false
  }
}

// Whether each mark is either after an earlier one, or within one of its texts.
pub spec fn are_nested(marks: [Mark]) -> Bool {
  every id, mark in marks {
    every earlier in 0..id {
      marks[earlier].span.end <= mark.span.start or marks[earlier].encloses(mark.span)
    }
  }
}

// Whether each decision that drops a mark also drops those that begin inside it.
pub spec fn are_dropped_whole(marks: [Mark]) -> Bool {
  every outer in marks {
    every mark in marks {
      every inner in marks {
        every decision: Decision {
          if outer.drops(decision, mark) and mark.span.has(inner.span.start) {
            outer.drops(decision, inner)
          }
        }
      }
    }
  }
}

// Whether a byte of the source is in a text that this change only keeps if it gets a decision.
pub spec fn Mark.keeps_only_if(self, decision: Decision, at: Int) -> Bool {
  match @body {
    :insertion(added) => decision == :accept and added.has(at)
    :deletion(removed) => decision == :reject and removed.has(at)
    :replacement(removed, added) => if decision == :accept {
      added.has(at)
    } else {
      removed.has(at)
    }
    :highlight(_) | :comment(_, _) => false
  }
}

// Whether a decision takes a byte of the source out of the text. It takes all of the mark but the
// text that it keeps.
pub spec fn Mark.removes(self, decision: Decision, at: Int) -> Bool {
  @span.has(at)
    and not @keeps_only_if(decision, at)
    and not (@body is :highlight(text) and text.has(at))
}

pub spec fn Mark.is_comment_on(self, id: Int) -> Bool {
  @body is :comment(_, :mark(subject)) and subject == id
}

// Whether a mark's `depends_on` leads to just the changes that it's inside, and its `comments` are
// just those whose subject it is.
pub spec fn Mark.is_linked_in(self, marks: [Mark]) -> Bool {
  opaque
  (@depends_on is not some(outer) or outer.change < marks.size)
    and (every id, other in marks { @comments.has(id) == other.is_comment_on(@id) })
    and every id, change in marks {
      every needs: Decision {
        change.keeps_only_if(needs, @span.start)
          == (@depends_on is some(outer)
            and ((outer.change == id and outer.needs == needs)
              or change.keeps_only_if(needs, marks[outer.change].span.start)))
      }
    }
}
