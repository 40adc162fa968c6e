// Writes the marked text that remains, so that it's read back as the same marks.
//
// Taking a mark out brings the text on either side together, and puts the text inside it under
// another mark. Either can make a token out of plain text. Accepting the deletion in
// "{{--x--}-- keep --}" mustn't leave a deletion of " keep ", so a separator splits each such
// token. It can also bring a mark up to a comment that's about a passage, and a separator parts
// those.
//
// A deletion with no signature of its own is read as having the author of the insertion directly
// after it. So if another mark comes to be there, or none, a separator or a signature keeps the
// deletion's author as it was.

import ./comments { is_gap }
import ./finder { is_about_passage, mark_signed_by }
import ./marks { Mark }
import ./pieces { Piece, active_token_at }
import ./selection { ascend_to, have, none_is_empty }
import ./span { Span }
import ./tokens { Kind, Token, has_no_token }

// A text is made of spans that are copied from the source, and of extras, which are the separators
// and signatures that the writer puts between those.
pub type Part = copied(Span) | separator | signature(Str)

// Adds this part to the end of a text.
pub inline fn Part.spell(self, source: Str, edit text: Text) {
  match self {
    :copied(span) => text.add(span.text_in(source))
    :separator => text.add(tokens.separator)
    :signature(name) => text.add(tokens.signature(name))
  }
}

pub spec fn origins_of(parts: [Part]) -> [Span] {
  parts.filter_map(part => if part is :copied(origin) { some(origin) } else { none })
}

// Whether each signature follows some copied text, and each separator follows that or a signature.
pub spec fn extras_follow_copies(parts: [Part]) -> Bool {
  every i, part in parts {
    match part {
      :copied(_) => true
      :signature(_) => i > 0 and parts[i - 1] is :copied(_)
      :separator => i > 0 and parts[i - 1] is not :separator
    }
  }
}

pub spec fn has_no_signature(parts: [Part]) -> Bool {
  every part in parts { part is not :signature(_) }
}

// Whether a piece is the closer of a deletion that has an author.
pub spec fn ends_authored_deletion(piece: Piece, marks: [Mark]) -> Bool {
  piece.role == :markup(:closer(:deletion))
    and piece.owner is some(id)
    and marks.get(id)?.author is not none
}

// Returns the parts of the marked text, given the pieces that remain. Tokens that were already
// faulty are left as they are wherever that's safe, so that they're reported again. If the
// pieces have new marks, which aren't among `marks`, then `new_author` has signed each of those.
pub fn write(source: Str, pieces: [Piece], marks: [Mark], new_author: Str? = none) -> List<Part> {
  spec spans = pieces.map(piece => piece.span)
  spec is_plain = has_no_token(selection.joined(source.bytes, spans))
    and every piece in pieces { piece.role is not :markup(_) }

  proved require ascend_to(spans, source.size) and none_is_empty(spans)
  claim ascend_to(origins_of(result), source.size) and none_is_empty(origins_of(result))
  claim every at in 0..source.size { have(origins_of(result), at) == have(spans, at) }
  claim extras_follow_copies(result)
  claim if is_plain { not result.has(:separator) }
  claim has_no_signature(result) or any piece in pieces { ends_authored_deletion(piece, marks) }

  joined = join(source, pieces)
  authors = Authors(pieces, marks, new_author)

  // `open` has the marks that a reader would have open, and `at` is a position in `joined`.
  var parts = List<Part>(), open = List<Kind>(), at: Size = 0
  var follows_mark = false  // Whether a reader would attach a comment here to a mark.
  for done, piece in pieces {
    invariant ascend_to(origins_of(parts), if done == 0 { 0 } else { spans[done - 1].end })

    // The parts so far have just the bytes of the pieces so far.
    invariant every byte in 0..source.size {
      have(origins_of(parts), byte) == have(spans[..done], byte)
    }

    // A separator parts a comment from a mark, so no second one is put after it.
    invariant if follows_mark {
      parts.last() is some(:copied(_) | :signature(_)) and not is_plain
    }

    invariant has_no_signature(parts)
      or any other in pieces { ends_authored_deletion(other, marks) }

    if follows_mark and is_about_passage(piece, marks) { parts.push(:separator) }
    add_piece(edit parts, edit open, piece, joined.bytes[at..])
    if authors.part_between(piece, pieces.get(done + 1)) is some(part) { parts.push(part) }

    follows_mark = parts.last() is not some(:separator)
      and (piece.role is :markup(_) or (follows_mark and stays_with_mark(piece, source, marks)))
    at += piece.span.size()
  }

  parts
}

fn join(source: Str, pieces: [Piece]) -> Text {
  claim result.bytes == selection.joined(source.bytes, pieces.map(piece => piece.span))

  var joined = ""
  for piece in pieces { joined.add(piece.span.text_in(source)) }
  joined
}

// Whether a piece can lie between a mark and a comment that's attached to it.
fn stays_with_mark(piece: Piece, source: Str, marks: [Mark]) -> Bool {
  if piece.role is :comment { return not is_about_passage(piece, marks) }
  is_gap(piece.span.text_in(source))
}

// Adds a piece so that it's read in the role that it has, and opens or closes a mark if it does.
// `ahead` is the piece's text and all that follows it.
fn add_piece(edit parts: List<Part>, edit open: List<Kind>, piece: Piece, ahead: [u8]) {
  proved require ascend_to(origins_of(parts), piece.span.start) and extras_follow_copies(parts)
  proved require none_is_empty(origins_of(parts))

  match piece.role {
    :text => add_text(edit parts, piece.span, ahead, open.last())
    :faulty(:closer(kind), _) if open.last() == kind =>
      add_text(edit parts, piece.span, ahead, kind)
    :faulty(:closer(_), _) | :comment | :separator => parts.push(:copied(piece.span))
    :markup(token) | :faulty(token, _) | :unused(token) => {
      track(edit open, token)
      parts.push(:copied(piece.span))
    }
  }
}

fn track(edit open: List<Kind>, token: Token) {
  match token {
    :opener(kind) => open.push(kind)
    :closer(_) => _ = open.pop() else panic("a closer that has no open mark is stray")
    :arrow => {}
  }
}

// Adds a span that has to be read as text, with a separator after the first byte of each token that
// begins in it. `ahead` is the span's text and all that follows it.
fn add_text(edit parts: List<Part>, span: Span, ahead: [u8], innermost: Kind?) {
  spec earlier = origins_of(old parts)

  proved require ascend_to(earlier, span.start) and extras_follow_copies(parts)
  proved require none_is_empty(earlier)
  claim extras_follow_copies(parts) and none_is_empty(origins_of(parts))
  claim if has_no_token(ahead) { parts.has(:separator) == (old parts).has(:separator) }
  claim if has_no_signature(old parts) { has_no_signature(parts) }
  claim ascend_to(origins_of(parts), span.end)
  claim every at: Int {
    have(origins_of(parts), at) == (have(earlier, at) or span.has(at))
  }

  var start = span.start
  for offset in 0..span.size() {
    invariant extras_follow_copies(parts) and none_is_empty(origins_of(parts))
    invariant if has_no_token(ahead) { parts == old parts }
    invariant if has_no_signature(old parts) { has_no_signature(parts) }
    invariant span.start <= start <= span.start + offset and ascend_to(origins_of(parts), start)
    invariant every at: Int {
      have(origins_of(parts), at) == (have(earlier, at) or span.start <= at < start)
    }

    if active_token_at(ahead, offset, innermost) is none { continue }
    end = span.start + offset + 1
    parts.push(:copied(Span { start, end }))
    parts.push(:separator)
    start = end
  }

  if start < span.end { parts.push(:copied(Span { start, end: span.end })) }
}

// Who made each mark of a text that's being written.
type Authors {
  marks: [Mark],
  has_signature: List<Bool>,  // For each of `marks`, whether it has one of its own.
  new_author: Str?,
}

fn Authors.new(pieces: [Piece], marks: [Mark], new_author: Str?) -> Authors {
  var has_signature = List.filled(marks.size, false)
  for piece in pieces {
    if mark_signed_by(piece, marks) is some(id) { has_signature[id] = true }
  }

  Authors { marks, has_signature, new_author }
}

// Returns what has to come between two pieces, if the first ends a deletion that would otherwise be
// read with the wrong author.
fn Authors.part_between(self, piece: Piece, next: Piece?) -> Part? {
  if piece.role is not :markup(:closer(:deletion)) { return none }
  id = try piece.owner  // A new deletion is signed already.
  if @has_signature[id] { return none }

  deletion = @marks[id]
  if next is some(opener) and opener.role is :markup(:opener(:insertion)) {
    were_paired = opener.owner is some(other) and @marks[other].span.start == deletion.span.end
    if were_paired { return none }
    if deletion.author is none and @has_author(opener) { return :separator }
  }

  :signature(try deletion.author)
}

// Whether the mark that a token belongs to has an author.
fn Authors.has_author(self, token: Piece) -> Bool {
  if token.owner is some(id) { @marks[id].author is not none } else { @new_author is not none }
}
