// Finds the comments that run on from each token and comment of the marked text.

import ./comments { is_gap }
import ./finder { is_about_passage }
import ./marks { Mark }
import ./pieces { Piece }

// Returns the index of the last comment that runs on from each piece, or else its own index. Only
// spaces and tabs come between, and a comment about a passage only runs on from another such.
pub fn thread_ends(source: Str, pieces: [Piece], marks: [Mark]) -> List<Size> {
  var ends: List<Size> = List.filled_by(pieces.size, at => at), next_comment: Size? = none
  for at, piece in reverse pieces {
    if piece.role is :text {
      if next_comment is not none and not is_gap(piece.span.text_in(source)) { next_comment = none }
      continue
    }

    if next_comment is some(next)
        and is_about_passage(piece, marks) == is_about_passage(pieces[next], marks) {
      ends[at] = ends[next]
    }

    next_comment = if piece.role is :comment { at } else { none }
  }

  ends
}
