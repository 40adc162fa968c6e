// What's true while the marks are being found. These facts are about indexes of pieces, and the
// lemmas at the end turn them into facts about spans.

part of finder

// The place just before a piece. For each mark that has begun, `wholes` says where its tokens are,
// even those that are still to come. A comment is its own opener and closer.
spec data Place { pieces: List<Piece>, at: Size, wholes: List<Whole> }

// Whether `wholes` has marks that begin before this place, in order, and misses no opener.
spec fn Place.is_valid(self) -> Bool {
  @at <= @pieces.size
    and @pieces.size <= 1 << 48
    and are_paired(@pieces)
    and (every whole in @wholes {
      whole.opener < @at
        and if whole.kind == :comment {
          @pieces[whole.opener].role is :comment
            and whole.closer == whole.opener
            and whole.arrow is none
        } else {
          whole.is_in(@pieces)
        }
    })
    and (every id, whole in @wholes {
      every earlier in 0..id { @wholes[earlier].opener < whole.opener }
    })
    and every at in 0..@at {
      if @pieces[at].role is :markup(:opener(_)) {
        any whole in @wholes { whole.opener == at }
      }
    }
}

spec fn Place.is_before(self, span: Span, role: Role) -> Bool {
  @at < @pieces.size and @pieces[@at].span == span and @pieces[@at].role == role
}

// Whether a mark has begun, and is one that can have others inside it.
spec fn Place.is_branch(self, id: Id) -> Bool { id < @wholes.size and @wholes[id].kind != :comment }

// The place after the next piece, given the mark that has been made its owner.
spec fn Place.next(self, owner: Id?) -> Place {
  require @at < @pieces.size <= 1 << 48

  piece = @pieces[@at]
  begun: List<Whole> = if piece.role is :markup(:opener(_)) {
    [piece.whole]
  } else if piece.role is :comment and owner == @wholes.size {
    [Whole { kind: :comment, opener: @at, arrow: none, closer: @at }]
  } else {
    []
  }

  Place { pieces: @pieces, at: @at + 1, wholes: @wholes + begun }
}

spec fn Place.is_owner(self, owner: Id?, at: Int) -> Bool {
  0 <= at < @pieces.size and match @pieces[at].role {
    :markup(_) => owner is some(id) and @is_branch(id) and @wholes[id] == @pieces[at].whole
    :comment => owner is some(id)
      and id < @wholes.size
      and (@is_branch(id) or @wholes[id].opener == at)
      and every other, whole in @wholes {
        if whole.opener == at { other == id }
      }
    else => owner is none
  }
}

// Whether these are the pieces that were cut, with an owner for each one that has been passed.
spec fn Place.has_owners(self, owned: [Piece]) -> Bool {
  owned.size == @pieces.size and every at, piece in owned {
    piece.span == @pieces[at].span
      and piece.role == @pieces[at].role
      and (at >= @at or @is_owner(piece.owner, at))
  }
}

// Whether the finder has read just the pieces before a place.
spec fn Finder.is_at(self, here: Place) -> Bool {
  here.are_read(@marks)
    and here.are_open(@open)
    and here.leads_out(@dependency, here.at)
    and (every id, mark in @marks { here.leads_out(mark.depends_on, here.wholes[id].opener) })
    and are_comments_listed(@marks)
    and (@followed is not some(id) or here.is_branch(id))
}

// Whether a dependency leads to just the changes that are around the place before a piece.
spec fn Place.leads_out(self, dependency: Dependency?, at: Int) -> Bool {
  (dependency is not some(outer) or outer.change < @wholes.size) and every id, whole in @wholes {
    every needs: Decision {
      keeps_only_if(whole, needs, at)
        == (dependency is some(outer)
          and ((outer.change == id and outer.needs == needs)
            or keeps_only_if(whole, needs, @wholes[outer.change].opener)))
    }
  }
}

spec fn keeps_only_if(whole: Whole, decision: Decision, at: Int) -> Bool {
  whole.opener < at <= whole.closer and match whole.kind {
    :insertion => decision == :accept
    :deletion => decision == :reject
    :replacement => whole.arrow is some(arrow) and (decision == :accept) == (at > arrow)
    :highlight | :comment => false
  }
}

spec fn are_comments_listed(marks: [Mark]) -> Bool {
  (every id, mark in marks {
    every comment in mark.comments {
      id < comment < marks.size and marks[comment].is_comment_on(id)
    }
  })
    and every id, mark in marks {
      if mark.body is :comment(_, :mark(subject)) {
        subject < id and marks[subject].comments.has(id)
      }
    }
}

// Whether these are the ids of the marks that haven't been closed, in order.
spec fn Place.are_open(self, open: [Id]) -> Bool {
  (every id in open { id < @wholes.size and @wholes[id].closer >= @at })
    and (every id, whole in @wholes {
      if whole.closer >= @at { open.has(id) }
    })
    and every depth, id in open {
      every outer in 0..depth { open[outer] < id }
    }
}

spec fn Place.are_read(self, marks: [Mark]) -> Bool {
  marks.size == @wholes.size and every id, mark in marks {
    mark.id == id
      and (mark.depends_on is not some(outer) or outer.change < id)
      and is_read(mark, @wholes[id], @pieces, @at)
  }
}

// Whether a mark's spans agree with those of its tokens that come before a piece.
spec fn is_read(mark: Mark, whole: Whole, pieces: [Piece], at: Int) -> Bool {
  if whole.opener >= pieces.size or whole.closer >= pieces.size { return false }
  opener = pieces[whole.opener].span
  closer = pieces[whole.closer].span
  is_closed = whole.closer < at
  mark.kind() == whole.kind
    and mark.span.start == opener.start
    and (not is_closed or mark.span.end == closer.end)
    and match mark.body {
      :insertion(text) | :deletion(text) | :highlight(text) =>
        text.start == opener.end and (not is_closed or text.end == closer.start)
      :replacement(removed, added) => whole.arrow is some(arrow)
        and arrow < pieces.size
        and removed.start == opener.end
        and (arrow >= at
          or (removed.end == pieces[arrow].span.start and added.start == pieces[arrow].span.end))
        and (not is_closed or added.end == closer.start)
      :comment(_, _) => true
    }
}

proof fn next_is_valid(here: Place, owner: Id?, before: [Piece], after: [Piece]) {
  require here.is_valid(), here.at < here.pieces.size, here.has_owners(before)
  require here.next(owner).is_owner(owner, here.at)
  require after == before.with_item_at(here.at, Piece { ..before[here.at], owner })
  claim here.next(owner).is_valid()
  claim here.next(owner).has_owners(after)
}

proof fn plain_piece_changes_nothing(finder: Finder, here: Place) {
  require here.is_valid(), finder.is_at(here)
  require here.at < here.pieces.size, here.pieces[here.at].role is not :markup(_) | :comment
  claim finder.is_at(here.next(none))
}

// An arrow or a closer belongs to the innermost open mark.
proof fn innermost_is_next(open: [Id], here: Place) {
  require here.is_valid(), here.are_open(open)
  require here.at < here.pieces.size, here.pieces[here.at].role is :markup(:arrow | :closer(_))
  claim open.last() is some(id) and here.wholes[id] == here.pieces[here.at].whole
  claim every id, whole in here.wholes {
    if whole.has_token(here.at) { open.last() == id }
  }
}

spec fn Place.is_end(self, marks: [Mark]) -> Bool {
  @at == @pieces.size and @is_valid() and are_ordered(@pieces) and @are_read(marks)
}

proof fn marks_are_whole(source: [u8], marks: [Mark], end: Place) {
  require end.is_end(marks),
    every piece in end.pieces { is_spelled(source, piece.span, piece.role) }
  claim every mark in marks { mark.is_whole_in(source) }
}

proof fn marks_are_nested(marks: [Mark], end: Place) {
  require end.is_end(marks), are_comments_listed(marks)
  claim are_in_order(marks) and are_nested(marks)
}

proof fn marks_are_linked(marks: [Mark], end: Place) {
  require end.is_end(marks), are_comments_listed(marks)
  require every id, mark in marks { end.leads_out(mark.depends_on, end.wholes[id].opener) }
  claim every mark in marks { mark.is_linked_in(marks) }

  prove every id, change in marks {
    every inner, mark in marks {
      every needs: Decision {
        change.keeps_only_if(needs, mark.span.start)
          == keeps_only_if(end.wholes[id], needs, end.wholes[inner].opener)
      }
    }
  }
}

proof fn pieces_fit_marks(marks: [Mark], end: Place, pieces: [Piece]) {
  require end.is_end(marks), end.has_owners(pieces)
  claim are_marks_of(marks, pieces)
}

spec fn is_unsigned_deletion(mark: Mark) -> Bool {
  mark.kind() == :deletion and mark.author is none
}

spec fn have_distinct_ends(marks: [Mark]) -> Bool {
  every id, mark in marks {
    mark.span.start < mark.span.end
      and every earlier in 0..id { marks[earlier].span.end != mark.span.end }
  }
}

spec fn differ_only_in_authors(before: [Mark], after: [Mark]) -> Bool {
  after.size == before.size
    and every id, mark in after { identical(mark, Mark { ..before[id], author: mark.author }) }
}
