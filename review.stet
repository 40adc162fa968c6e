// Keeps track of which marks have been settled, and how.

import ./marks { Decision, Id, Mark }

// A mark is dropped when what it belongs to is gone, even if it had been settled before that.
pub type Status = pending | settled(Decision) | dropped

pub type Refusal = unknown_mark(Int) | already_settled(Id, Decision) | already_dropped(Id)

Refusal is Shown {
  fn text(self) -> Text {
    match self {
      :unknown_mark(id) => "there's no mark {id}"
      :already_settled(id, :accept) => "mark {id} was already accepted"
      :already_settled(id, :reject) => "mark {id} was already rejected"
      :already_dropped(id) => "mark {id} was dropped along with what it belonged to"
    }
  }
}

pub type Review { pub readonly marks: List<Mark>, pub readonly statuses: List<Status> }

pub fn Review.new(take marks: List<Mark>) -> Review {
  Review { statuses: List.filled(marks.size, Status.pending), marks }
}

pub fn Review.settle(edit self, id: Int, decision: Decision) fails Refusal {
  match @statuses.get(id) else fail Refusal.unknown_mark(id) {
    :pending => @settle_pending(id, decision)
    :settled(earlier) => fail Refusal.already_settled(id, earlier)
    :dropped => fail Refusal.already_dropped(id)
  }
}

// A mark comes before those that it can drop, so this takes linear time however deeply they nest.
pub fn Review.settle_all(edit self, decision: Decision) {
  for id in 0..@marks.size {
    if @statuses[id] is :pending { @settle_pending(id, decision) }
  }
}

fn Review.settle_pending(edit self, id: Id, decision: Decision) {
  @statuses[id] = :settled(decision)
  for comment in @marks[id].comments { @statuses[comment] = :dropped }
  discarded = @marks[id].discarded_by(decision) else return
  for inner in id + 1..@marks.size {
    start = @marks[inner].span.start
    if start >= discarded.end { break }
    if start >= discarded.start { @statuses[inner] = :dropped }
  }
}
