// Keeps track of which marks have been settled, and how.

import ./marks { Decision, Id, Mark, are_dropped_whole, are_in_order }
import ./span { Span }

// A mark is dropped when what it belongs to is gone, even if it had been settled before that.
pub type Status = pending | settled(Decision) | dropped

pub type Refusal = unknown_mark(Int) | already_settled(Id, Decision) | already_dropped(Id)

Refusal is Shown {
  fn text(self) -> Text {
    match self {
      :unknown_mark(id) => "there's no mark {id}"
      :already_settled(id, :accept) => "mark {id} was already accepted"
      :already_settled(id, :reject) => "mark {id} was already rejected"
      :already_dropped(id) => "mark {id} was dropped along with what it belonged to"
    }
  }
}

pub type Review { pub readonly marks: List<Mark>, pub readonly statuses: List<Status> }
  claim @statuses.size == @marks.size and are_in_order(@marks) and are_dropped_whole(@marks)
  claim has_nothing_left_in_dropped(@marks, @statuses)

pub fn Review.new(take marks: List<Mark>) -> Review {
  proved require are_in_order(marks) and are_dropped_whole(marks)
  claim result.statuses.all(status => status is :pending)

  Review { statuses: List.filled(marks.size, Status.pending), marks }
}

pub fn Review.settle(edit self, id: Int, decision: Decision) fails Refusal {
  claim succeeds == ((old @statuses).get(id) == :pending)
  claim if succeeds { @follows(old self, id, decision) } else { identical(self, old self) }

  match @statuses.get(id) else fail Refusal.unknown_mark(id) {
    :pending => @settle_pending(id, decision)
    :settled(earlier) => fail Refusal.already_settled(id, earlier)
    :dropped => fail Refusal.already_dropped(id)
  }
}

// A mark comes before those that it can drop, so none is settled and then dropped.
pub fn Review.settle_all(edit self, decision: Decision) {
  claim @follows_all(old self, @marks.size, decision)

  for id in 0..@marks.size {
    // The marks before this one have had their turn.
    invariant @follows_all(old self, id, decision)

    if @statuses[id] is :pending { @settle_pending(id, decision) }
  }
}

fn Review.settle_pending(edit self, id: Id, decision: Decision) {
  proved require @statuses.get(id) == :pending
  claim @follows(old self, id, decision)

  if @marks[id].discarded_by(decision) is some(text) {
    drop_within(text, @marks, edit @statuses, first_from(@marks, id + 1, text.start))
  }

  @statuses[id] = :settled(decision)
  spec settled = @statuses
  for at, comment in @marks[id].comments {
    invariant @statuses.size == settled.size and every other, status in @statuses {
      status == if @marks[id].comments[..at].has(other) { :dropped } else { settled[other] }
    }

    @statuses[comment] = :dropped
  }
}

// Drops the marks from `first` on that begin before the end of a text.
fn drop_within(text: Span, marks: [Mark], edit statuses: [Status], first: Id) {
  proved require statuses.size == marks.size and are_in_order(marks) and first <= marks.size
  proved require has_nothing_left_in_dropped(marks, statuses)
  claim every id, status in statuses {
    status
      == if first <= id and marks[id].span.start < text.end { :dropped } else { (old statuses)[id] }
  }

  var next = first
  while next < marks.size and marks[next].span.start < text.end {
    invariant first <= next <= marks.size and every id, status in statuses {
      status
        == if first <= id < next and marks[id].span.start < text.end {
          :dropped
        } else {
          (old statuses)[id]
        }
    }

    if statuses[next] is :dropped {
      // So is all that's inside it, which would otherwise be visited once for each mark around it.
      next = first_from(marks, next + 1, marks[next].span.end)
    } else {
      statuses[next] = :dropped
      next += 1
    }
  }
}

// Returns the first id from `id` on whose mark begins at a position or later. That's usually `id`
// itself. But there may be many marks to pass, as in a replacement's old text, and stepping over
// those would take quadratic time when they nest.
fn first_from(marks: [Mark], id: Id, position: Size) -> Id {
  if id == marks.size or marks[id].span.start >= position { return id }
  id + marks[id..].partition_point(mark => mark.span.start < position)
}

// Whether every mark that begins inside a dropped one is dropped too.
spec fn has_nothing_left_in_dropped(marks: [Mark], statuses: [Status]) -> Bool {
  every id, mark in marks {
    every inner, status in statuses {
      if statuses[id] == :dropped and mark.span.has(marks[inner].span.start) { status == :dropped }
    }
  }
}

// Whether this is an earlier review with one more mark settled, and nothing else changed but the
// marks that this drops.
pub spec fn Review.follows(self, earlier: Review, id: Int, decision: Decision) -> Bool {
  identical(@marks, earlier.marks)
    and 0 <= id < @marks.size
    and @statuses.size == earlier.statuses.size
    and @statuses.size == @marks.size
    and every other, status in @statuses {
      status
        == if other == id {
          :settled(decision)
        } else if @marks[id].drops(decision, @marks[other]) {
          :dropped
        } else {
          earlier.statuses[other]
        }
    }
}

// Whether this is an earlier review with each pending mark before `end` settled, unless one of the
// others that were settled drops it, and nothing else changed but the marks that those drop.
pub spec fn Review.follows_all(self, earlier: Review, end: Int, decision: Decision) -> Bool {
  identical(@marks, earlier.marks)
    and 0 <= end <= @marks.size
    and @statuses.size == earlier.statuses.size
    and @statuses.size == @marks.size
    and every other, status in @statuses {
      is_dropped = any id in 0..end {
        earlier.statuses[id] == :pending
          and @statuses[id] == :settled(decision)
          and @marks[id].drops(decision, @marks[other])
      }

      status
        == if is_dropped {
          :dropped
        } else if other < end and earlier.statuses[other] == :pending {
          :settled(decision)
        } else {
          earlier.statuses[other]
        }
    }
}
