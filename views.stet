// Chooses the pieces that each view of a document is made of.

import ./marks { Decision, Mark }
import ./pieces { Piece }
import ./review { Status }

pub type View =
  | original  // Without any of the suggestions, whatever has been decided.
  | current   // With the suggestions that were accepted.
  | revised   // With every suggestion that wasn't rejected.

// What a view makes of a mark. A dropped mark could count as either, since nothing in it is shown.
pub table outcome(view: View, status: Status) -> Decision {
  :current or :revised | :settled(:accept) => :accept
  :revised             | :pending          => :accept
  _                    | _                 => :reject
}

// Returns the pieces that are left once each mark has had its outcome.
pub fn remaining(pieces: [Piece], marks: [Mark], outcomes: [Decision]) -> List<Piece> {
  var kept = List<Piece>(), hidden_until: Size = 0
  for piece in pieces {
    if piece.span.start < hidden_until or piece.role is :separator { continue }
    if piece.owner is some(id) {
      if marks[id].discarded_by(outcomes[id]) is some(text) and text.start == piece.span.end {
        hidden_until = text.end
      }
    } else {
      kept.push(piece)
    }
  }

  kept
}
