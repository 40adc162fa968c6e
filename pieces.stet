// Cuts a text into pieces, and works out which of its tokens make up whole marks.

part proofs/pieces

import ./span { Span }
import ./tokens { Kind, Token, token_at }

pub type Fault =
  | unclosed(Kind)
  | stray_closer(Kind)  // It isn't the closer of the innermost open mark.
  | missing_arrow
  | several_arrows

pub type Role =
  | text
  | markup(Token)  // A token of a whole mark.
  | comment        // A whole comment, along with its opener and closer.
  | separator
  | faulty(Token, Fault)  // A token that makes no mark, and so is kept as text.
  | unused(Token)         // The same, for the arrows and the closer of a replacement that's faulty.

// The owner is the id of the mark that the piece goes away with. It's set once the marks are known.
// From then on, markup or a comment has no owner only if it's new: `annotate` is adding it, and its
// mark has no id until the new text is parsed.
pub data Piece {
  span: Span,
  role: Role,
  owner: Size? = none,

  // If this is markup, the mark that it's a token of.
  whole: ProofOnly<Whole> = proof_only(Whole { kind: :comment, opener: 0, arrow: none, closer: 0 }),
}

// Where a whole mark's tokens are, as indexes of pieces.
pub data Whole { kind: Kind, opener: Size, arrow: Size?, closer: Size }

// An opener whose closer hasn't been seen yet. The numbers are indexes of pieces.
type OpenMark { kind: Kind, opener: Size, arrow: Size? = none, has_more_arrows: Bool = false }

// Returns pieces that cover the text in order. Those that are markup nest properly, and each whole
// replacement has just one arrow.
pub fn cut(text: [u8]) -> List<Piece> {
  claim cover(result, text.size)
  claim every piece in result { is_spelled(text, piece.span, piece.role) }
  claim are_paired(result)
  claim terminates

  comment_ends = find_comment_ends(text)
  var pieces = List<Piece>(), open = List<OpenMark>(), at: Size = 0
  while at < text.size {
    // The pieces so far are right for the text so far, with the open marks counted as unclosed.
    invariant at <= text.size and cover(pieces, at)
    invariant every piece in pieces { is_spelled(text, piece.span, piece.role) }
    invariant are_paired(pieces) and are_waiting(pieces, open)

    piece = piece_at(text, at, comment_ends, open.last()?.kind)
    pieces.push(piece)
    pair_last(edit pieces, edit open)
    at = piece.span.end
  }

  pieces
}

// Whether each of a text's bytes is in exactly one of the pieces, and they're in order.
pub spec fn cover(pieces: [Piece], size: Int) -> Bool {
  (pieces.last()?.span.end else 0) == size and every i, piece in pieces {
    piece.span.start < piece.span.end
      and piece.span.start == if i == 0 { 0 } else { pieces[i - 1].span.end }
  }
}

pub spec fn are_ordered(pieces: [Piece]) -> Bool {
  every at, piece in pieces {
    piece.span.start < piece.span.end
      and every earlier in 0..at { pieces[earlier].span.end <= piece.span.start }
  }
}

pub proof fn are_ordered_by_cover(pieces: [Piece], size: Int) {
  require cover(pieces, size)
  claim are_ordered(pieces) and every piece in pieces { piece.span.end <= size }

  if pieces.size > 1 {
    are_ordered_by_cover(pieces[..pieces.size - 1], pieces[pieces.size - 2].span.end)
  }
}

pub proof fn some_piece_has(pieces: [Piece], size: Int, at: Int) {
  require cover(pieces, size), 0 <= at < size
  claim any piece in pieces { piece.span.has(at) }

  if pieces.size > 1 and at < pieces[pieces.size - 2].span.end {
    some_piece_has(pieces[..pieces.size - 1], pieces[pieces.size - 2].span.end, at)
  }
}

// Whether each piece of markup is a token of a whole mark, which has no unclosed opener inside it,
// and no mark that's only partly inside one of its texts.
pub spec fn are_paired(pieces: [Piece]) -> Bool {
  (every at, piece in pieces {
    if piece.role is :markup(_) { piece.whole.has_token(at) and piece.whole.is_in(pieces) }
  })
    and every piece in pieces {
      if piece.role is :markup(_) {
        every at, other in pieces {
          if piece.whole.opener < at < piece.whole.closer and not piece.whole.has_token(at) {
            other.role is not :faulty(_, :unclosed(_))
              and (other.role is not :markup(_) or piece.whole.encloses(other.whole))
          }
        }
      }
    }
}

pub spec fn Whole.has_token(self, at: Int) -> Bool {
  at == @opener or at == @closer or (@arrow is some(arrow) and at == arrow)
}

pub spec fn Whole.is_in(self, pieces: [Piece]) -> Bool {
  @opener < @closer < pieces.size
    and pieces[@opener].is_markup(:opener(@kind), self)
    and pieces[@closer].is_markup(:closer(@kind), self)
    and (@arrow is not none) == (@kind == :replacement)
    and (@arrow is not some(arrow)
      or (@opener < arrow < @closer and pieces[arrow].is_markup(:arrow, self)))
}

spec fn Piece.is_markup(self, token: Token, whole: Whole) -> Bool {
  @role == :markup(token) and @whole == whole
}

pub spec fn Whole.encloses(self, inner: Whole) -> Bool {
  @opener < inner.opener
    and inner.closer < @closer
    and (@arrow is not some(arrow) or not inner.opener <= arrow <= inner.closer)
}

// Whether a span of a text really has a role. No opener or closer begins in plain text.
pub spec fn is_spelled(text: [u8], span: Span, role: Role) -> Bool {
  match role {
    :text => every at in span.start..span.end {
      every kind: Kind {
        not Token.opener(kind).is_at(text, at) and not Token.closer(kind).is_at(text, at)
      }
    }
    :markup(token) => is_token(text, span, token)
    :unused(token) => is_token(text, span, token) and token is not :opener(_)
    :faulty(token, fault) => is_token(text, span, token) and match fault {
      :unclosed(kind) => token == :opener(kind)
      :stray_closer(kind) => token == :closer(kind)
      :missing_arrow | :several_arrows => token == :opener(:replacement)
    }
    :comment => is_comment(text, span.start, span.end)
    :separator => is_comment(text, span.start, span.end) and span.size() == 6
  }
}

pub spec fn is_token(text: [u8], span: Span, token: Token) -> Bool {
  token.is_at(text, span.start) and span.size() == token.size()
}

// Whether a comment begins at `start`, and ends at the first closer that balances its opener.
pub spec fn is_comment(text: [u8], start: Int, end: Int) -> Bool {
  opaque
  Token.opener(:comment).is_at(text, start)
    and Token.closer(:comment).is_at(text, end - 3)
    and start + 6 <= end
    and comment_depth(text, end - 2) == comment_depth(text, start)
    and every at in start + 1..end - 2 { comment_depth(text, at) > comment_depth(text, start) }
}

// How many more comment openers than closers begin before a position.
spec fn comment_depth(text: [u8], end: Int) -> Int {
  if end <= 0 { return 0 }
  comment_depth(text, end - 1)
    + (if Token.opener(:comment).is_at(text, end - 1) { 1 } else { 0 })
    - (if Token.closer(:comment).is_at(text, end - 1) { 1 } else { 0 })
}

// Maps the start of each closed comment to its end. Comments are paired before the other marks,
// whose tokens mean nothing inside one. They pair by depth, so that a comment that's left unclosed
// can't take the next one's closer and swallow the text between them.
fn find_comment_ends(text: [u8]) -> Map<Size, Size> {
  claim every start, end in result { start < end <= text.size and is_comment(text, start, end) }

  var ends = Map<Size, Size>(), starts = List<Size>()
  for at in 0..text.size {
    invariant every start in starts { start < at and Token.opener(:comment).is_at(text, start) }
    invariant every i, start in starts {
      comment_depth(text, at) == comment_depth(text, start) + starts.size - i
    }

    invariant every start in starts {
      every later in start + 1..at + 1 { comment_depth(text, later) > comment_depth(text, start) }
    }

    match token_at(text, at) {
      some(:opener(:comment)) => starts.push(at)
      some(:closer(:comment)) => if starts.pop() is some(start) {
        ends[start] = at + Token.closer(:comment).size()
      }
      else => {}
    }
  }

  ends
}

// Every token starts out as text that makes no mark, and only `pair_last` turns one into markup.
fn piece_at(text: [u8], start: Size, comment_ends: Map<Size, Size>, innermost: Kind?) -> Piece {
  proved require start < text.size
  proved require every from, end in comment_ends {
    from < end <= text.size and is_comment(text, from, end)
  }

  claim start == result.span.start < result.span.end <= text.size
  claim is_spelled(text, result.span, result.role) and result.is_unpaired(innermost)

  token = active_token_at(text, start, innermost) else {
    var end = start + 1
    while end < text.size and active_token_at(text, end, innermost) is none { end += 1 }
    return Piece { span: Span { start, end }, role: :text }
  }

  if token is :opener(:comment) and comment_ends.get(start) is some(end) {
    span = Span { start, end }
    return Piece {
      span,
      role: if span.size() == tokens.separator.size { :separator } else { :comment },
    }
  }

  role: Role = match token {
    :opener(kind) => :faulty(token, :unclosed(kind))
    :closer(kind) if innermost != kind => :faulty(token, :stray_closer(kind))
    :closer(_) | :arrow => :unused(token)
  }

  Piece { span: Span { start, end: start + token.size() }, role }
}

// An arrow is ordinary text unless it's directly inside a replacement.
pub fn active_token_at(text: [u8], at: Size, innermost: Kind?) -> Token? {
  token = try token_at(text, at)
  if token is :arrow and innermost != :replacement { none } else { token }
}

// Lets the last piece open, divide or close a mark. A closer only closes the innermost open mark.
// If it could reach past that one, a mistyped closer might close a deletion that was left open
// pages earlier.
fn pair_last(edit pieces: List<Piece>, edit open: List<OpenMark>) {
  proved require pieces.size > 0 and are_waiting(pieces[..pieces.size - 1], open)
  proved require are_paired(pieces[..pieces.size - 1])
  proved require pieces[pieces.size - 1].is_unpaired(open.last()?.kind)
  claim pieces.size == old pieces.size
    and every i, piece in pieces { piece.is_paired_from((old pieces)[i]) }
  claim are_paired(pieces) and are_waiting(pieces, open)

  last = pieces.size - 1
  match pieces[last].role {
    :faulty(:opener(kind), _) => open.push(OpenMark { kind, opener: last })
    :unused(:arrow) => {
      edit mark = open.last() else panic("an arrow is only a token inside a replacement")
      if mark.arrow is none { mark.arrow = last } else { mark.has_more_arrows = true }
    }
    :unused(:closer(_)) => {
      mark = open.pop() else panic("a closer that has no open mark is stray")
      close(edit pieces, mark, last)
    }
    else => {}
  }
}

fn close(edit pieces: [Piece], mark: OpenMark, closer: Size) {
  if mark.fault() is some(fault) {
    pieces[mark.opener].role = :faulty(:opener(mark.kind), fault)
    return
  }

  spec whole = Whole { kind: mark.kind, opener: mark.opener, arrow: mark.arrow, closer }
  pieces[mark.opener].make_markup(:opener(mark.kind), proof_only(whole))
  if mark.arrow is some(arrow) { pieces[arrow].make_markup(:arrow, proof_only(whole)) }
  pieces[closer].make_markup(:closer(mark.kind), proof_only(whole))
}

fn Piece.make_markup(edit self, token: Token, whole: ProofOnly<Whole>) {
  @role = :markup(token)
  @whole = whole
}

// Without exactly one arrow, there's no telling which part of a replacement is the original.
fn OpenMark.fault(self) -> Fault? {
  if @kind == :replacement and @arrow is none { return :missing_arrow }
  if @has_more_arrows { :several_arrows } else { none }
}
