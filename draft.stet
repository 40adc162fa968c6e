// Writes the marked text with new marks in it.

import unicode
import ./layout { Layout }
import ./marks { Id, Mark }
import ./pieces { Piece, Role }
import ./planner { Addition, Plan }
import ./selection { ascend_to, none_is_empty }
import ./span { Span }
import ./tokens
import ./writer

// `ids` has the marks that each request made, as parsing `source` numbers them.
pub data Written { source: Text, ids: List<List<Id>> }

pub fn write(layout: Layout, plan: Plan, author: Str) -> Written {
  var draft = Draft {
    source: layout.source,
    marks: layout.marks,
    author,
    additions: plan.additions,
    replies: plan.replies,
    ids: List.filled(plan.request_count, List<Id>()),
  }

  pieces = layout.pieces
  var moved_until: Size = 0
  for at, piece in pieces {
    if piece.role is :comment and at < moved_until { continue }
    draft.copy_with_additions(piece)

    // If anything is to be added between a token and its comments, they all come first.
    last = layout.thread_ends[at]
    if piece.role is :markup(_) and draft.has_addition_before(pieces[last].span.end) {
      moved_until = last + 1
      for later in pieces[at..moved_until] {
        if later.role is :comment { draft.copy_piece(later) }
      }
    }
  }

  for addition in draft.additions { draft.add(addition) }
  Written { source: draft.marked_text(), ids: draft.ids }
}

// The new text so far. It lacks the separators, and the signatures of older deletions, that the
// writer puts in at the end. An older piece keeps its owner, and a new one has none.
type Draft {
  source: Str,
  marks: [Mark],
  author: Str,

  // Those that are still to come.
  additions: [Addition],
  replies: [Addition],

  ids: List<List<Id>>,
  next_id: Id = 0,
  text: Text = "",
  pieces: List<Piece> = [],
}
  claim ascend_to(@pieces.map(piece => piece.span), @text.size)
  claim none_is_empty(@pieces.map(piece => piece.span))

fn Draft.has_addition_before(self, position: Size) -> Bool {
  @additions.first() is some(addition) and addition.at < position
}

// Copies an older piece, along with the additions that come before it or inside it.
fn Draft.copy_with_additions(edit self, piece: Piece) {
  var start = piece.span.start
  while @additions.first() is some(addition) and addition.at < piece.span.end {
    if start < addition.at {
      @copy_piece(Piece { ..piece, span: Span { start, end: addition.at } })
      start = addition.at
    }

    @add(addition)
    @additions = @additions[1..]
  }

  @copy_piece(Piece { ..piece, span: Span { start, end: piece.span.end } })
}

// Copies an older piece, and adds the replies that follow it.
fn Draft.copy_piece(edit self, piece: Piece) {
  if piece.owner is some(id) and @marks[id].span.start == piece.span.start { @next_id += 1 }
  @push(piece.span.text_in(@source), piece.role, piece.owner)
  while @replies.first() is some(reply) and reply.at == piece.span.end {
    @add(reply)
    @replies = @replies[1..]
  }
}

fn Draft.add(edit self, addition: Addition) {
  if addition.content is :token(:opener(_)) | :comment(_) {
    @ids[addition.request].push(@next_id)
    @next_id += 1
  }

  match addition.content {
    :token(token) => @push(token.spelling(), :markup(token))
    :text(text) => @push(text, :text)
    :signature => @push(tokens.signature(@author), :comment)
    :comment(words) => @push(tokens.signed_comment(@author, unicode.trim(words)), :comment)
  }
}

fn Draft.push(edit self, text: Str, role: Role, owner: Id? = none) {
  require not text.is_empty()

  start = @text.size
  @text.add(text)
  @pieces.push(Piece { span: Span { start, end: @text.size }, role, owner })
}

// Returns the text with the separators and signatures that it needs to be read back as it is.
fn Draft.marked_text(self) -> Text {
  var text = ""
  for part in writer.write(@text, @pieces, @marks, new_author: @author) {
    part.spell(@text, edit text)
  }

  text
}
