// Chooses the parts of the source that each view of a document is made of.

part proofs/views

import ./finder { are_marks_of }
import ./marks { Decision, Mark, are_nested }
import ./pieces { Piece, are_ordered, are_ordered_by_cover, cover, is_spelled, some_piece_has }
import ./selection { ascend_to, have, joined_is_selected, none_is_empty, select, selected }
import ./review { Review, Status }
import ./span { Span }
import ./tokens { has_no_token }
import ./version { Choice, are_left_out, are_in_source_order }
import ./writer { Part, extras_follow_copies, has_no_signature, origins_of }

pub type View =
  | source    // The text that was parsed.
  | marked    // With the marks that are still pending.
  | original  // Without any of the suggestions, whatever has been decided.
  | current   // With the suggestions that were accepted.
  | revised   // With every suggestion that wasn't rejected.

pub data Contents { parts: List<Part>, choices: List<Choice> }

pub fn contents(source: Str, pieces: [Piece], review: Review, view: View) -> Contents {
  spec shown = shown_bytes(source.size, pieces, review, view)

  proved require are_parsed_from(source.bytes, pieces, review.marks)
  claim select(origins_of(result.parts), shown) and extras_follow_copies(result.parts)
  claim source.is_empty() or none_is_empty(origins_of(result.parts))
  claim are_left_out(result.choices, origins_of(result.parts))
    and are_in_source_order(result.choices)
  claim are_all_chosen(result.choices, pieces, review, view)
  claim if view != :marked or has_no_token(selected(source.bytes, shown)) {
    not result.parts.has(:separator) and has_no_signature(result.parts)
  }

  claim has_no_signature(result.parts) or has_pending_authored_deletion(review)

  if view == :source {
    return Contents { parts: [:copied(Span { start: 0, end: source.size })], choices: [] }
  }

  outcomes = review.statuses.map(status => outcome(view, status))
  proof parsed_pieces_are_aligned(source.bytes, pieces, review.marks)
  (kept, choices) = remaining(pieces, review.marks, outcomes)
  proof kept_pieces_select_the_view(source.size, pieces, review, view, outcomes, kept)
  proof shown_replacements_are_chosen(source.bytes, pieces, review, view, outcomes, choices)
  proof joined_is_selected(source.bytes, kept.map(piece => piece.span), shown)
  proof markup_is_a_token(source.bytes, kept)
  parts = if view == :marked {
    writer.write(source, kept, review.marks)
  } else {
    kept.map(piece => Part.copied(piece.span))
  }

  Contents { parts, choices }
}

// Returns the pieces that the marked text is made of, apart from the separators and signatures that
// the writer puts in.
pub fn marked_pieces(source: Str, pieces: [Piece], review: Review) -> List<Piece> {
  proved require are_parsed_from(source.bytes, pieces, review.marks)

  proof parsed_pieces_are_aligned(source.bytes, pieces, review.marks)
  remaining(pieces, review.marks, review.statuses.map(status => outcome(:marked, status))).0
}

// Whether the pieces cover a source, and the marks are the whole ones that they spell.
pub spec fn are_parsed_from(source: [u8], pieces: [Piece], marks: [Mark]) -> Bool {
  cover(pieces, source.size)
    and (every piece in pieces { is_spelled(source, piece.span, piece.role) })
    and are_marks_of(marks, pieces)
    and are_nested(marks)
    and every mark in marks { mark.is_whole_in(source) }
}

pub spec fn has_pending_authored_deletion(review: Review) -> Bool {
  any id, mark in review.marks {
    review.statuses[id] == :pending and mark.kind() == :deletion and mark.author is not none
  }
}

// Says of each byte of the source whether a view has it.
pub spec fn shown_bytes(size: Size, pieces: [Piece], review: Review, view: View) -> [Bool] {
  claim result.size == size
  claim every at, shown in result { shown == is_shown(pieces, review, view, at) }

  // The bounds always hold, but an importer's prover needs them to see that `at` fits in an Int.
  range_list(0, size).map(at => 0 <= at < size and is_shown(pieces, review, view, at))
}

// A view has every byte but those that its decisions remove. A signature goes with its mark, and
// the separators that were typed always go.
pub spec fn is_shown(pieces: [Piece], review: Review, view: View, at: Int) -> Bool {
  view == :source
    or (every id, mark in review.marks {
      decision_in(view, review.statuses[id]) is not some(decision) or not mark.removes(decision, at)
    })
      and every piece in pieces {
        if piece.span.has(at) {
          piece.role is not :separator
            and not (piece.role is :comment
              and piece.owner is some(id)
              and id < review.statuses.size
              and decision_in(view, review.statuses[id]) is not none)
        }
      }
}

// The README's table of views, for claims. It's kept apart from `outcome`, which it checks.
pub spec fn decision_in(view: View, status: Status) -> Decision? {
  as_settled: Decision = if status == :settled(:accept) { :accept } else { :reject }
  match view {
    :source => none
    :marked => if status == :pending { none } else { as_settled }
    :original => :reject
    :current => as_settled
    :revised => if status == :pending { :accept } else { as_settled }
  }
}

// What a view makes of a mark, or none if it shows the mark. A dropped mark could count as either
// decision, since nothing in it is shown.
table outcome(view: View, status: Status) -> Decision? {
  :source   | _                 => none
  :original | _                 => :reject
  _         | :settled(:accept) => :accept
  :marked   | :pending          => none
  :revised  | :pending          => :accept
  _         | _                 => :reject
}

// Returns the pieces that are left once each mark has had its outcome, and the replacements that
// are left with one side. Separators are left out, since the writer puts in just those that are
// still needed.
fn remaining(pieces: [Piece], marks: [Mark], outcomes: [Decision?]) -> (List<Piece>, List<Choice>) {
  proved require outcomes.size == marks.size and are_aligned(pieces, marks)
  claim result.0 == pieces.filter(piece => is_kept(piece, marks, outcomes))
  claim are_made_by(result.1, marks, outcomes) and are_in_source_order(result.1)
  claim every piece in pieces { is_recorded(piece, result.1, marks, outcomes) }

  var kept = List<Piece>(), choices = List<Choice>(), hidden_until: Size = 0
  for at, piece in pieces {
    // The pieces so far have been kept or left out, and their replacements recorded.
    invariant kept == pieces[..at].filter(earlier => is_kept(earlier, marks, outcomes))

    // Each choice so far is what became of a mark.
    invariant are_made_by(choices, marks, outcomes) and are_in_source_order(choices)
    invariant every choice in choices { choice.discarded.end <= hidden_until }
    invariant every earlier in 0..at { is_recorded(pieces[earlier], choices, marks, outcomes) }
    invariant at == pieces.size
      or is_hidden_until(hidden_until, pieces[at].span.start, marks, outcomes)

    proof hiding_goes_on(pieces, marks, outcomes, at, hidden_until)
    if piece.span.start < hidden_until or piece.role is :separator { continue }
    if piece.owner is some(id) and outcomes[id] is some(decision) {
      if marks[id].discarded_by(decision) is some(text) and text.start == piece.span.end {
        hidden_until = text.end
        if marks[id].body is :replacement(_, _) {
          choices.push(Choice { replacement: marks[id].span, discarded: text })
        }
      }
    } else {
      kept.push(piece)
    }
  }

  (kept, choices)
}
