// Cuts a text into pieces, and works out which of its tokens make up whole marks.

import ./span { Span }
import ./tokens { Kind, Token, token_at }

pub type Fault =
  | unclosed(Kind)
  | stray_closer(Kind)  // It isn't the closer of the innermost open mark.
  | missing_arrow
  | several_arrows

pub type Role =
  | text
  | markup(Token)  // A token of a whole mark.
  | comment        // A whole comment, along with its opener and closer.
  | separator
  | faulty(Token, Fault)  // A token that makes no mark, and so is kept as text.
  | unused(Token)         // The same, for the arrows and the closer of a replacement that's faulty.

// The owner is the id of the mark that the piece goes away with. It's set once the marks are known.
pub data Piece { span: Span, role: Role, owner: Size? = none }

// An opener whose closer hasn't been seen yet. The numbers are indexes of pieces.
type OpenMark { kind: Kind, opener: Size, arrow: Size? = none, has_more_arrows: Bool = false }

// Returns pieces that cover the text in order. Those that are markup nest properly, and each whole
// replacement has just one arrow.
pub fn cut(text: [u8]) -> List<Piece> {
  claim cover(result, text.size)
  claim terminates

  comment_ends = find_comment_ends(text)
  var pieces = List<Piece>(), open = List<OpenMark>(), at: Size = 0
  while at < text.size {
    invariant at <= text.size and cover(pieces, at)

    piece = piece_at(text, at, comment_ends, open.last()?.kind)
    pieces.push(piece)
    pair_last(edit pieces, edit open)
    at = piece.span.end
  }

  pieces
}

// Whether each of a text's bytes is in exactly one of the pieces, and they're in order.
pub spec fn cover(pieces: [Piece], size: Int) -> Bool {
  (pieces.last()?.span.end else 0) == size and every i, piece in pieces {
    piece.span.start < piece.span.end
      and piece.span.start == if i == 0 { 0 } else { pieces[i - 1].span.end }
  }
}

// Maps the start of each closed comment to its end. Comments are paired before the other marks,
// whose tokens mean nothing inside one. They pair by depth, so that a comment that's left unclosed
// can't take the next one's closer and swallow the text between them.
fn find_comment_ends(text: [u8]) -> Map<Size, Size> {
  claim every start, end in result { start < end <= text.size }

  var ends = Map<Size, Size>(), starts = List<Size>()
  for at in 0..text.size {
    invariant every start in starts { start < at }
    invariant every start, end in ends { start < end <= text.size }

    match token_at(text, at) {
      some(:opener(:comment)) => starts.push(at)
      some(:closer(:comment)) => if starts.pop() is some(start) { ends[start] = at + 3 }
      else => {}
    }
  }

  ends
}

// Every token starts out as text that makes no mark, and only `pair_last` turns one into markup.
fn piece_at(text: [u8], start: Size, comment_ends: Map<Size, Size>, innermost: Kind?) -> Piece {
  token = active_token_at(text, start, innermost) else {
    var end = start + 1
    while end < text.size and active_token_at(text, end, innermost) is none { end += 1 }
    return Piece { span: Span { start, end }, role: :text }
  }

  if token is :opener(:comment) and comment_ends.get(start) is some(end) {
    span = Span { start, end }
    return Piece {
      span,
      role: if span.size() == tokens.separator.size { :separator } else { :comment },
    }
  }

  role: Role = match token {
    :opener(kind) => :faulty(token, :unclosed(kind))
    :closer(kind) if innermost != kind => :faulty(token, :stray_closer(kind))
    :closer(_) | :arrow => :unused(token)
  }

  Piece { span: Span { start, end: start + token.size() }, role }
}

// An arrow is ordinary text unless it's directly inside a replacement.
pub fn active_token_at(text: [u8], at: Size, innermost: Kind?) -> Token? {
  token = try token_at(text, at)
  if token is :arrow and innermost != :replacement { none } else { token }
}

// Lets the last piece open, divide or close a mark. A closer only closes the innermost open mark.
// If it could reach past that one, a mistyped closer might close a deletion that was left open
// pages earlier.
fn pair_last(edit pieces: List<Piece>, edit open: List<OpenMark>) {
  claim pieces.size == old pieces.size
    and every i, piece in pieces { piece.span == (old pieces)[i].span }

  last = pieces.size - 1
  match pieces[last].role {
    :faulty(:opener(kind), _) => open.push(OpenMark { kind, opener: last })
    :unused(:arrow) => {
      edit mark = open.last() else panic("an arrow is only a token inside a replacement")
      if mark.arrow is none { mark.arrow = last } else { mark.has_more_arrows = true }
    }
    :unused(:closer(_)) => {
      mark = open.pop() else panic("a closer that has no open mark is stray")
      close(edit pieces, mark, last)
    }
    else => {}
  }
}

fn close(edit pieces: [Piece], mark: OpenMark, closer: Size) {
  if mark.fault() is some(fault) {
    pieces[mark.opener].role = :faulty(:opener(mark.kind), fault)
    return
  }

  pieces[mark.opener].role = :markup(:opener(mark.kind))
  if mark.arrow is some(arrow) { pieces[arrow].role = :markup(:arrow) }
  pieces[closer].role = :markup(:closer(mark.kind))
}

// Without exactly one arrow, there's no telling which part of a replacement is the original.
fn OpenMark.fault(self) -> Fault? {
  if @kind == :replacement and @arrow is none { return :missing_arrow }
  if @has_more_arrows { :several_arrows } else { none }
}
