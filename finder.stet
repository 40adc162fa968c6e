// Reads the marks from a text's pieces, with their authors, comments and dependencies.

import ./comments { Passage, read_comment }
import ./marks { Body, Dependency, Id, Mark, Subject, are_in_order }
import ./pieces { Piece, cover }
import ./span { Span }
import ./tokens { Kind }

// Returns the marks in the order of their ids, and records which one owns each piece of markup and
// each comment.
pub fn find_marks(source: Str, edit pieces: [Piece]) -> List<Mark> {
  proved require cover(pieces, source.size)
  claim are_in_order(result)

  var finder = Finder { source }
  for at, edit piece in pieces {
    invariant are_in_order(finder.marks)
    invariant if finder.dependency is some(outer) { outer.change < finder.marks.size }
    invariant every mark in finder.marks {
      at > 0 and mark.span.start < (old pieces)[at - 1].span.end
    }

    piece.owner = match piece.role {
      :markup(:opener(kind)) => finder.begin(kind, piece.span)
      :markup(:arrow) => finder.divide(piece.span)
      :markup(:closer(_)) => finder.finish(piece.span)
      :comment => finder.add_comment(piece.span)
      :text | :separator | :faulty(_, _) | :unused(_) => none
    }

    finder.move_past(piece)
  }

  take finder.marks
}

type Finder {
  source: Str,
  marks: List<Mark> = [],

  // The marks whose closers are still to come, with the innermost last. Until a mark is finished,
  // its spans only say where they start.
  open: List<Id> = [],

  // What a mark that began here would depend on.
  dependency: Dependency? = none,

  // The mark whose token came last, if only comments, spaces and tabs have come since.
  followed: Id? = none,
  passage: Passage = Passage(),
}

fn Finder.move_past(edit self, piece: Piece) {
  match piece.role {
    :separator => {}
    :comment => @passage.end()
    :markup(_) | :text | :faulty(_, _) | :unused(_) => {
      @passage.extend(@source, piece.span)
      is_gap = piece.span.text_in(@source).bytes.all(byte => byte is ' ' | '\t')
      if not is_gap { @followed = piece.owner }
    }
  }
}

// Returns the comment's id. But the first comment on a mark that has a name and nothing else is the
// mark's signature, and then this returns the id of that mark.
fn Finder.add_comment(edit self, span: Span) -> Id {
  comment = read_comment(@source, span)
  id = @marks.size
  var subject = Subject.passage(@passage.span)
  if @followed is some(followed) {
    edit mark = @marks[followed]
    if mark.author is none and comment.author is not none and comment.words.is_empty() {
      mark.author = comment.author
      return followed
    }

    mark.comments.push(id)
    subject = :mark(followed)
  }

  @marks.push(Mark {
    id,
    span,
    body: :comment(comment.words, subject),
    depends_on: @dependency,
    author: comment.author,
  })

  id
}

fn Finder.begin(edit self, kind: Kind, opener: Span) -> Id {
  inside = Span.empty_at(opener.end)
  body: Body = match kind {
    :insertion => :insertion(inside)
    :deletion => :deletion(inside)
    :replacement => :replacement(inside, inside)
    :highlight => :highlight(inside)
    :comment => panic("a comment is a single piece")
  }

  id = @marks.size
  @marks.push(Mark { id, span: opener, body, depends_on: @dependency })
  @open.push(id)
  if kind != :highlight {
    @dependency = Dependency {
      change: id,
      needs: if kind == :insertion { :accept } else { :reject },
    }
  }

  id
}

fn Finder.divide(edit self, arrow: Span) -> Id {
  id = @open.last() else panic("markup nests properly")
  :replacement(removed, _) = @marks[id].body else panic("only a replacement has an arrow")
  @marks[id].body = :replacement(removed.up_to(arrow.start), Span.empty_at(arrow.end))
  @dependency = Dependency { change: id, needs: :accept }
  id
}

fn Finder.finish(edit self, closer: Span) -> Id {
  id = @open.pop() else panic("markup nests properly")
  edit mark = @marks[id]
  @dependency = mark.depends_on
  mark.span = mark.span.up_to(closer.end)
  mark.body = match mark.body {
    :insertion(added) => :insertion(added.up_to(closer.start))
    :deletion(removed) => :deletion(removed.up_to(closer.start))
    :replacement(removed, added) => :replacement(removed, added.up_to(closer.start))
    :highlight(passage) => :highlight(passage.up_to(closer.start))
    :comment(_, _) => panic("a comment is never open")
  }

  id
}
