// Keeps track of which marks have been settled, and how.

import ./marks { Decision, Id, Mark, are_in_order }

// A mark is dropped when what it belongs to is gone, even if it had been settled before that.
pub type Status = pending | settled(Decision) | dropped

pub type Refusal = unknown_mark(Int) | already_settled(Id, Decision) | already_dropped(Id)

Refusal is Shown {
  fn text(self) -> Text {
    match self {
      :unknown_mark(id) => "there's no mark {id}"
      :already_settled(id, :accept) => "mark {id} was already accepted"
      :already_settled(id, :reject) => "mark {id} was already rejected"
      :already_dropped(id) => "mark {id} was dropped along with what it belonged to"
    }
  }
}

pub type Review { pub readonly marks: List<Mark>, pub readonly statuses: List<Status> }
  claim @statuses.size == @marks.size and are_in_order(@marks)

pub fn Review.new(take marks: List<Mark>) -> Review {
  proved require are_in_order(marks)
  claim result.statuses.all(status => status is :pending)

  Review { statuses: List.filled(marks.size, Status.pending), marks }
}

pub fn Review.settle(edit self, id: Int, decision: Decision) fails Refusal {
  claim succeeds == ((old @statuses).get(id) == :pending)
  claim if succeeds { @follows(old self, id, decision) } else { identical(self, old self) }

  match @statuses.get(id) else fail Refusal.unknown_mark(id) {
    :pending => @settle_pending(id, decision)
    :settled(earlier) => fail Refusal.already_settled(id, earlier)
    :dropped => fail Refusal.already_dropped(id)
  }
}

// A mark comes before those that it can drop, so however deeply they nest, each costs a visit and
// at most one binary search.
pub fn Review.settle_all(edit self, decision: Decision) {
  claim @follows_all(old self, @marks.size, decision)

  for id in 0..@marks.size {
    // The marks before this one have had their turn.
    invariant @follows_all(old self, id, decision)

    if @statuses[id] is :pending { @settle_pending(id, decision) }
  }
}

fn Review.settle_pending(edit self, id: Id, decision: Decision) {
  claim @follows(old self, id, decision)

  @statuses[id] = :settled(decision)
  spec settled = @statuses
  for at, comment in @marks[id].comments {
    invariant @statuses.size == settled.size and every other, status in @statuses {
      status == if @marks[id].comments[..at].has(other) { :dropped } else { settled[other] }
    }

    @statuses[comment] = :dropped
  }

  discarded = @marks[id].discarded_by(decision) else return
  for inner in first_from(@marks, id + 1, discarded.start)..@marks.size {
    if @marks[inner].span.start >= discarded.end { break }
    @statuses[inner] = :dropped
  }
}

// Returns the first id from `id` on whose mark begins at a position or later. That's usually `id`
// itself. But a replacement's new text comes after all the marks in its old text, and stepping over
// those would take quadratic time when replacements nest there.
fn first_from(marks: [Mark], id: Id, position: Size) -> Id {
  if id == marks.size or marks[id].span.start >= position { return id }
  id + marks[id..].partition_point(mark => mark.span.start < position)
}

// Whether this is an earlier review with one more mark settled, and nothing else changed but the
// marks that this drops.
pub spec fn Review.follows(self, earlier: Review, id: Int, decision: Decision) -> Bool {
  identical(@marks, earlier.marks)
    and 0 <= id < @marks.size
    and @statuses.size == earlier.statuses.size
    and @statuses.size == @marks.size
    and every other, status in @statuses {
      status
        == if other == id {
          :settled(decision)
        } else if @marks[id].drops(decision, @marks[other]) {
          :dropped
        } else {
          earlier.statuses[other]
        }
    }
}

// Whether this is an earlier review with each pending mark before `end` settled, unless one of the
// others that were settled drops it, and nothing else changed but the marks that those drop.
pub spec fn Review.follows_all(self, earlier: Review, end: Int, decision: Decision) -> Bool {
  identical(@marks, earlier.marks)
    and 0 <= end <= @marks.size
    and @statuses.size == earlier.statuses.size
    and @statuses.size == @marks.size
    and every other, status in @statuses {
      is_dropped = any id in 0..end {
        earlier.statuses[id] == :pending
          and @statuses[id] == :settled(decision)
          and @marks[id].drops(decision, @marks[other])
      }

      status
        == if is_dropped {
          :dropped
        } else if other < end and earlier.statuses[other] == :pending {
          :settled(decision)
        } else {
          earlier.statuses[other]
        }
    }
}
