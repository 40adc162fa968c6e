// Why one pass over the pieces leaves just the bytes that a view shows, and finds the replacements
// of which it shows one side.

part of views

// What `remaining` relies on, of how the pieces lie among the marks.
spec fn are_aligned(pieces: [Piece], marks: [Mark]) -> Bool {
  (every at in 0..pieces.size {
    pieces[at].span.start == if at == 0 { 0 } else { pieces[at - 1].span.end }
  })
    and (every mark in marks {
      every decision: Decision {
        mark.discarded_by(decision) is not some(text) or text.start > 0
      }
    })
    and (every piece in pieces {
      piece.span.start < piece.span.end
        and if piece.owner is some(id) {
          id < marks.size and (piece.role is :comment or is_token_of(piece, marks[id]))
        } else {
          true
        }
    })
    and (every piece in pieces {
      every id, mark in marks { is_aligned(piece, id, mark) }
    })
    and every piece in pieces {
      every outer in marks {
        every inner in marks { is_around(outer, piece, inner) }
      }
    }
}

spec fn is_token_of(piece: Piece, mark: Mark) -> Bool {
  mark.removes(:accept, piece.span.start) and mark.removes(:reject, piece.span.start)
}

// A mark removes all of a piece or none. It removes its own tokens and the text that it discards,
// which begins after one of those.
spec fn is_aligned(piece: Piece, id: Int, mark: Mark) -> Bool {
  start = piece.span.start
  every decision: Decision {
    is_own = piece.owner == id and is_token_of(piece, mark)
    is_discarded = mark.discarded_by(decision) is some(text) and text.has(start)
    mark.removes(decision, start) == (is_own or is_discarded)
      and (every at in start..piece.span.end {
        mark.removes(decision, at) == mark.removes(decision, start)
      })
      and (mark.discarded_by(decision) is not some(text)
        or not start < text.start <= piece.span.end
        or (text.start == piece.span.end and is_own and piece.role is :markup(_)))
  }
}

// If one mark discards the token before another's text, it discards that text too.
spec fn is_around(outer: Mark, piece: Piece, inner: Mark) -> Bool {
  every for_outer: Decision {
    every for_inner: Decision {
      if outer.discarded_by(for_outer) is some(around)
          and inner.discarded_by(for_inner) is some(text)
          and around.has(piece.span.start)
          and text.start == piece.span.end {
        text.end <= around.end
      }
    }
  }
}

proof fn parsed_pieces_are_aligned(source: [u8], pieces: [Piece], marks: [Mark]) {
  require are_parsed_from(source, pieces, marks)
  claim are_aligned(pieces, marks)

  prove every piece in pieces {
    every id, mark in marks { is_aligned(piece, id, mark) }
  }

  prove every piece in pieces {
    every outer in marks {
      every inner in marks { is_around(outer, piece, inner) }
    }
  }
}

spec fn is_kept(piece: Piece, marks: [Mark], outcomes: [Decision?]) -> Bool {
  piece.role is not :separator
    and not (piece.owner is some(id) and outcomes.get(id) is some(some(_)))
    and every id, mark in marks {
      outcomes.get(id) is not some(some(decision)) or not mark.removes(decision, piece.span.start)
    }
}

// Whether each choice is what became of one of the marks.
spec fn are_made_by(choices: [Choice], marks: [Mark], outcomes: [Decision?]) -> Bool {
  every choice in choices {
    any id, mark in marks {
      outcomes.get(id) is some(some(decision)) and mark.discarded_by(decision) == choice.discarded
    }
  }
}

// If a piece is the token before a side that a replacement discards, this says whether that's among
// the choices, or else is in a text that another mark discards.
spec fn is_recorded(piece: Piece, choices: [Choice], marks: [Mark], outcomes: [Decision?]) -> Bool {
  if piece.role is :markup(_)
      and piece.owner is some(id)
      and marks.get(id) is some(mark)
      and mark.body is :replacement(_, _)
      and outcomes.get(id) is some(some(decision))
      and mark.discarded_by(decision)?.start == piece.span.end {
    has_choice(choices, mark, decision) or not is_hidden_until(0, piece.span.start, marks, outcomes)
  } else {
    true
  }
}

spec fn has_choice(choices: [Choice], mark: Mark, decision: Decision) -> Bool {
  any choice in choices {
    choice.replacement == mark.span and mark.discarded_by(decision) == choice.discarded
  }
}

// Whether the choices have each replacement of which a view shows some text, and only one side.
pub spec fn are_all_chosen(choices: [Choice], pieces: [Piece], review: Review, view: View) -> Bool {
  every id, mark in review.marks {
    if mark.body is :replacement(_, _)
        and decision_in(view, review.statuses[id]) is some(decision) {
      every at in mark.span.start..mark.span.end {
        if is_shown(pieces, review, view, at) { has_choice(choices, mark, decision) }
      }
    }
  }
}

proof fn shown_replacements_are_chosen(
  source: [u8],
  pieces: [Piece],
  review: Review,
  view: View,
  outcomes: [Decision?],
  choices: [Choice],
) {
  require view != :source, are_parsed_from(source, pieces, review.marks)
  require outcomes.size == review.statuses.size,
    every id, status in review.statuses { outcomes[id] == decision_in(view, status) }
  require every piece in pieces { is_recorded(piece, choices, review.marks, outcomes) }
  claim are_all_chosen(choices, pieces, review, view)

  prove every id, mark in review.marks {
    if mark.body is :replacement(_, _) and outcomes[id] is some(decision) {
      has_choice(choices, mark, decision) or is_discarded(mark.span, review.marks, outcomes)
    }
  } by {
    replacement_is_chosen_or_discarded(source, pieces, review.marks, outcomes, choices, id)
  }
}

spec fn is_discarded(span: Span, marks: [Mark], outcomes: [Decision?]) -> Bool {
  any id, mark in marks {
    outcomes.get(id) is some(some(decision))
      and mark.discarded_by(decision) is some(text)
      and text.encloses(span)
  }
}

proof fn replacement_is_chosen_or_discarded(
  source: [u8],
  pieces: [Piece],
  marks: [Mark],
  outcomes: [Decision?],
  choices: [Choice],
  id: Size,
) {
  require id < marks.size, outcomes.size == marks.size, are_parsed_from(source, pieces, marks)
  require every piece in pieces { is_recorded(piece, choices, marks, outcomes) }
  claim if marks[id].body is :replacement(_, _) and outcomes[id] is some(decision) {
    has_choice(choices, marks[id], decision) or is_discarded(marks[id].span, marks, outcomes)
  }

  if outcomes[id] is some(decision) and marks[id].discarded_by(decision) is some(side) {
    some_piece_has(pieces, source.size, side.start - 1)
    prove any piece in pieces {
      piece.role is :markup(_) and piece.owner == id and piece.span.end == side.start
    }
  }
}

// Whether the discarded text around a position ends at `end`, or there's none and `end` is past.
spec fn is_hidden_until(end: Int, at: Int, marks: [Mark], outcomes: [Decision?]) -> Bool {
  (every id, mark in marks {
    if outcomes.get(id) is some(some(decision))
        and mark.discarded_by(decision) is some(text)
        and text.has(at) {
      text.end <= end
    }
  })
    and (end <= at or any id, mark in marks {
      outcomes.get(id) is some(some(decision))
        and mark.discarded_by(decision) is some(text)
        and text.has(at)
        and text.end == end
    })
}

// One pass of the loop in `remaining`.
proof fn hiding_goes_on(pieces: [Piece], marks: [Mark], outcomes: [Decision?], at: Size, end: Int) {
  require outcomes.size == marks.size, are_aligned(pieces, marks), at < pieces.size

  spec piece = pieces[at]
  spec is_decided = piece.owner is some(id) and outcomes[id] is not none
  spec next_end = if piece.span.start >= end
      and piece.owner is some(id)
      and outcomes[id] is some(decision)
      and marks[id].discarded_by(decision) is some(text)
      and text.start == piece.span.end {
    text.end
  } else {
    end
  }

  require is_hidden_until(end, piece.span.start, marks, outcomes)

  claim is_kept(piece, marks, outcomes)
    == (piece.span.start >= end and piece.role is not :separator and not is_decided)
  claim is_hidden_until(next_end, piece.span.end, marks, outcomes)
}

proof fn kept_pieces_select_the_view(
  size: Size,
  pieces: [Piece],
  review: Review,
  view: View,
  outcomes: [Decision?],
  kept: [Piece],
) {
  require view != :source, cover(pieces, size), are_aligned(pieces, review.marks)
  require outcomes.size == review.statuses.size,
    every id, status in review.statuses { outcomes[id] == decision_in(view, status) }
  require kept == pieces.filter(piece => is_kept(piece, review.marks, outcomes))
  claim select(kept.map(piece => piece.span), shown_bytes(size, pieces, review, view))

  are_ordered_by_cover(pieces, size)
  prove every piece in pieces {
    every at in piece.span.start..piece.span.end {
      is_shown(pieces, review, view, at) == is_kept(piece, review.marks, outcomes)
    }
  }

  prove every at in 0..size {
    have(kept.map(piece => piece.span), at) == is_shown(pieces, review, view, at)
  } by {
    some_piece_has(pieces, size, at)
  }
}

// So a text that has no token has no mark that could take a comment.
proof fn markup_is_a_token(source: [u8], kept: [Piece]) {
  spec text = selection.joined(source, kept.map(piece => piece.span))

  require every piece in kept { is_spelled(source, piece.span, piece.role) }

  claim if has_no_token(text) {
    every piece in kept { piece.role is not :markup(_) }
  }

  if kept.last() is some(last) {
    earlier = kept[..kept.size - 1]
    markup_is_a_token(source, earlier)
    before = selection.joined(source, earlier.map(piece => piece.span))

    prove if last.role is :markup(token) { token.is_at(text, before.size) }
  }
}
