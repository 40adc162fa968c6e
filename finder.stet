// Reads the marks from a text's pieces, with their authors, comments and dependencies.

part proofs/finder

import ./comments { Passage, is_gap, read_comment }
import ./marks { Body, Decision, Dependency, Id, Mark, Subject, are_in_order, are_nested }
import ./pieces {
  Piece, Role, Whole, are_ordered, are_ordered_by_cover, are_paired, cover, is_spelled,
}
import ./span { Span }
import ./tokens { Kind }

// Returns the marks in the order of their ids, and records which one owns each piece of markup and
// each comment.
pub fn find_marks(source: Str, edit pieces: [Piece]) -> List<Mark> {
  proved require cover(pieces, source.size) and are_paired(pieces)
  proved require every piece in pieces { is_spelled(source.bytes, piece.span, piece.role) }
  claim pieces.size == old pieces.size and every at, piece in pieces {
    piece.span == (old pieces)[at].span and piece.role == (old pieces)[at].role
  }

  claim are_in_order(result) and are_nested(result)
  claim every mark in result { mark.is_whole_in(source.bytes) and mark.is_linked_in(result) }
  claim are_marks_of(result, pieces)

  // No deletion is left without an author directly before an insertion that has one.
  claim every mark in result {
    every next in result {
      if is_pair(mark, next) and mark.author is none { next.author is none }
    }
  }

  // The finder's methods take this only for their claims, and a build leaves it out.
  spec var here = Place { pieces, at: 0, wholes: [] }
  var finder = Finder { source }
  for at, edit piece in pieces {
    invariant here.at == at and here.pieces == old pieces and here.is_valid() and finder.is_at(here)

    // Each piece so far belongs to the mark whose token or comment it is.
    invariant here.has_owners(pieces)

    spec before = pieces
    piece.owner = match piece.role {
      :markup(:opener(kind)) => finder.begin(kind, piece.span, proof_only(here))
      :markup(:arrow) => finder.divide(piece.span, proof_only(here))
      :markup(:closer(_)) => finder.finish(piece.span, proof_only(here))
      :comment => finder.add_comment(piece.span, proof_only(here))
      :text | :separator | :faulty(_, _) | :unused(_) => none
    }

    proof if piece.owner is none { plain_piece_changes_nothing(finder, here) }
    proof next_is_valid(here, piece.owner, before, pieces)
    spec here = here.next(piece.owner)
    finder.move_past(piece, proof_only(here))
  }

  proof marks_are_whole(source.bytes, finder.marks, here)
  proof marks_are_nested(finder.marks, here)
  proof marks_are_linked(finder.marks, here)
  proof pieces_fit_marks(finder.marks, here, pieces)
  share_signatures(edit finder.marks)
  take finder.marks
}

// Gives each deletion that has no author that of the insertion that begins where it ends.
fn share_signatures(edit marks: [Mark]) {
  proved require are_in_order(marks) and have_distinct_ends(marks)
  claim differ_only_in_authors(old marks, marks) and are_shared_before(marks.size, old marks, marks)

  var unsigned_by_end = Map<Size, Id>()
  for id in 0..marks.size {
    invariant differ_only_in_authors(old marks, marks) and are_shared_before(id, old marks, marks)

    // The map has just the deletions so far that had no author.
    invariant every end, deletion in unsigned_by_end {
      deletion < id
        and is_unsigned_deletion((old marks)[deletion])
        and marks[deletion].span.end == end
    }

    invariant every earlier in 0..id {
      if is_unsigned_deletion((old marks)[earlier]) {
        unsigned_by_end.get(marks[earlier].span.end) == earlier
      }
    }

    match marks[id].body {
      :deletion(_) if marks[id].author is none => unsigned_by_end[marks[id].span.end] = id
      :insertion(_) if unsigned_by_end.get(marks[id].span.start) is some(deletion) =>
        marks[deletion].author = marks[id].author
      else => {}
    }
  }
}

spec fn is_pair(first: Mark, second: Mark) -> Bool {
  first.kind() == :deletion and second.kind() == :insertion and first.span.end == second.span.start
}

// Whether a mark that had no author has that of any insertion before `end` that it's paired with,
// and every other mark has the author that it had.
spec fn are_shared_before(end: Int, before: [Mark], after: [Mark]) -> Bool {
  before.size == after.size and end <= before.size and every id, mark in before {
    if mark.author is none and any next in 0..end { is_pair(mark, before[next]) } {
      every next in 0..end {
        if is_pair(mark, before[next]) { after[id].author == before[next].author }
      }
    } else {
      after[id].author == mark.author
    }
  }
}

// Whether a piece is a comment that isn't attached to a mark.
pub fn is_about_passage(piece: Piece, marks: [Mark]) -> Bool {
  piece.owner is some(id) and marks[id].body is :comment(_, :passage(_))
}

// Returns the mark whose signature a piece is, or none if it's anything else.
pub fn mark_signed_by(piece: Piece, marks: [Mark]) -> Id? {
  if piece.role is not :comment { return none }
  id = try piece.owner
  if marks[id].body is :comment(_, _) { none } else { id }
}

// Whether the marks are just those that the pieces spell, and each owns its own pieces. Any other
// piece is outside a mark or within one of its texts, and an unclosed opener is outside them all.
pub spec fn are_marks_of(marks: [Mark], pieces: [Piece]) -> Bool {
  (every piece in pieces {
    if piece.owner is some(id) {
      id < marks.size and can_own(marks[id], piece)
    } else {
      piece.role is not :markup(_) | :comment
    }
  })
    and every piece in pieces {
      every id, mark in marks {
        if mark.span.overlaps(piece.span) {
          if mark.encloses(piece.span) {
            piece.role is not :faulty(_, :unclosed(_))
          } else {
            piece.owner == id and is_part_of(piece, mark)
          }
        }
      }
    }
}

// A comment that isn't a mark of its own is the signature of a change or a highlight.
spec fn can_own(mark: Mark, piece: Piece) -> Bool {
  is_part_of(piece, mark) or (piece.role is :comment and mark.kind() != :comment)
}

// Whether a piece is one of a mark's tokens, or the whole of a comment.
spec fn is_part_of(piece: Piece, mark: Mark) -> Bool {
  match piece.role {
    :markup(:opener(kind)) => mark.kind() == kind and mark.span.start == piece.span.start
    :markup(:arrow) => mark.body is :replacement(removed, _) and removed.end == piece.span.start
    :markup(:closer(kind)) => mark.kind() == kind and mark.span.end == piece.span.end
    :comment => mark.kind() == :comment and mark.span == piece.span
    else => false
  }
}

type Finder {
  source: Str,
  marks: List<Mark> = [],

  // The marks whose closers are still to come, with the innermost last. Until a mark is finished,
  // its spans only say where they start.
  open: List<Id> = [],

  // What a mark that began here would depend on.
  dependency: Dependency? = none,

  // The mark whose token came last, if only comments, spaces and tabs have come since.
  followed: Id? = none,
  passage: Passage = Passage(),
}

fn Finder.move_past(edit self, piece: Piece, here: ProofOnly<Place>) {
  proved require @is_at(here)
  proved require if piece.role is not :comment and piece.owner is some(id) { here.is_branch(id) }
  claim @is_at(here)

  match piece.role {
    :separator => @followed = none
    :comment => if @followed is none { @passage.end() }
    :markup(_) => {
      @passage.add_token(piece.span)
      @followed = piece.owner
    }
    :text | :faulty(_, _) | :unused(_) => {
      @passage.add_text(@source, piece.span)
      if not is_gap(piece.span.text_in(@source)) { @followed = none }
    }
  }
}

// Returns the comment's id. But the first comment on a mark that has a name and nothing else is the
// mark's signature, and then this returns the id of that mark.
fn Finder.add_comment(edit self, span: Span, here: ProofOnly<Place>) -> Id {
  proved require @is_at(here) and here.is_valid() and here.is_before(span, :comment)
  claim @is_at(here.next(result)) and here.next(result).is_owner(result, here.at)

  comment = read_comment(@source, span)
  id = @marks.size
  var subject = Subject.passage(@passage.span)
  if @followed is some(followed) {
    edit mark = @marks[followed]
    if mark.author is none and comment.author is not none and comment.words.is_empty() {
      mark.author = comment.author
      return followed
    }

    mark.comments.push(id)
    subject = :mark(followed)
  }

  @marks.push(Mark {
    id,
    span,
    body: :comment(comment.words, subject),
    depends_on: @dependency,
    author: comment.author,
  })

  id
}

fn Finder.begin(edit self, kind: Kind, opener: Span, here: ProofOnly<Place>) -> Id {
  proved require @is_at(here) and here.is_valid() and here.is_before(opener, :markup(:opener(kind)))
  claim @is_at(here.next(result)) and here.next(result).is_owner(result, here.at)

  inside = Span.empty_at(opener.end)
  body: Body = match kind {
    :insertion => :insertion(inside)
    :deletion => :deletion(inside)
    :replacement => :replacement(inside, inside)
    :highlight => :highlight(inside)
    :comment => panic("a comment is a single piece")
  }

  id = @marks.size
  @marks.push(Mark { id, span: opener, body, depends_on: @dependency })
  @open.push(id)
  if kind != :highlight {
    @dependency = Dependency {
      change: id,
      needs: if kind == :insertion { :accept } else { :reject },
    }
  }

  id
}

fn Finder.divide(edit self, arrow: Span, here: ProofOnly<Place>) -> Id {
  proved require @is_at(here) and here.is_valid() and here.is_before(arrow, :markup(:arrow))
  claim @is_at(here.next(result)) and here.next(result).is_owner(result, here.at)

  proof innermost_is_next(@open, here)
  id = @open.last() else panic("markup nests properly")
  :replacement(removed, _) = @marks[id].body else panic("only a replacement has an arrow")
  @marks[id].body = :replacement(removed.up_to(arrow.start), Span.empty_at(arrow.end))
  @dependency = Dependency { change: id, needs: :accept }
  id
}

fn Finder.finish(edit self, closer: Span, here: ProofOnly<Place>) -> Id {
  proved require @is_at(here) and here.is_valid()
  proved require any kind: Kind { here.is_before(closer, :markup(:closer(kind))) }
  claim @is_at(here.next(result)) and here.next(result).is_owner(result, here.at)

  proof innermost_is_next(@open, here)
  id = @open.pop() else panic("markup nests properly")
  edit mark = @marks[id]
  @dependency = mark.depends_on
  mark.span = mark.span.up_to(closer.end)
  mark.body = match mark.body {
    :insertion(added) => :insertion(added.up_to(closer.start))
    :deletion(removed) => :deletion(removed.up_to(closer.start))
    :replacement(removed, added) => :replacement(removed, added.up_to(closer.start))
    :highlight(passage) => :highlight(passage.up_to(closer.start))
    :comment(_, _) => panic("a comment is never open")
  }

  id
}
