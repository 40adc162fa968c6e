// Chooses the parts of the source that each view of a document is made of.

import ./marks { Decision, Mark }
import ./pieces { Piece }
import ./review { Review, Status }
import ./span { Span }
import ./writer { Part }

pub type View =
  | source    // The text that was parsed.
  | marked    // With the marks that are still pending.
  | original  // Without any of the suggestions, whatever has been decided.
  | current   // With the suggestions that were accepted.
  | revised   // With every suggestion that wasn't rejected.

pub fn parts(source: Str, pieces: [Piece], review: Review, view: View) -> List<Part> {
  if view == :source { return [:copied(Span { start: 0, end: source.size })] }
  kept = remaining(pieces, review.marks, review.statuses.map(status => outcome(view, status)))
  if view == :marked {
    writer.write(source, kept)
  } else {
    kept.map(piece => Part.copied(piece.span))
  }
}

// What a view makes of a mark, or none if it shows the mark. A dropped mark could count as either
// decision, since nothing in it is shown.
table outcome(view: View, status: Status) -> Decision? {
  :source   | _                 => none
  :original | _                 => :reject
  _         | :settled(:accept) => :accept
  :marked   | :pending          => none
  :revised  | :pending          => :accept
  _         | _                 => :reject
}

// Returns the pieces that are left once each mark has had its outcome. Separators are left out,
// since the writer puts in just those that are still needed.
fn remaining(pieces: [Piece], marks: [Mark], outcomes: [Decision?]) -> List<Piece> {
  var kept = List<Piece>(), hidden_until: Size = 0
  for piece in pieces {
    if piece.span.start < hidden_until or piece.role is :separator { continue }
    if piece.owner is some(id) and outcomes[id] is some(decision) {
      if marks[id].discarded_by(decision) is some(text) and text.start == piece.span.end {
        hidden_until = text.end
      }
    } else {
      kept.push(piece)
    }
  }

  kept
}
