// The punctuation that marks are made of.

pub table Kind | opener: Str | closer: Str {
  insertion    | `{++`       | `++}`
  deletion     | `{--`       | `--}`
  replacement  | `{~~`       | `~~}`
  highlight    | `{==`       | `==}`
  comment      | `{>>`       | `<<}`
}

// The arrow is the ~> between a replacement's old text and its new text.
pub type Token = opener(Kind) | arrow | closer(Kind)

// An empty comment means nothing, so it can stand between characters that would otherwise be read
// as a token, or between a mark and a comment that isn't about it.
pub const separator = `{>><<}`

pub fn signature(name: Str) -> Text { "\{>>@{name}<<}" }

pub fn signed_comment(name: Str, words: Str) -> Text { "\{>>@{name}: {words}<<}" }

pub fn Token.size(self) -> Size {
  if self is :arrow { 2 } else { 3 }
}

pub fn Token.spelling(self) -> Str {
  match self {
    :opener(kind) => kind.opener
    :arrow => "~>"
    :closer(kind) => kind.closer
  }
}

pub spec fn Token.is_at(self, text: [u8], at: Int) -> Bool {
  match self {
    :opener(kind) => appears_at(text, kind.opener, at)
    :arrow => appears_at(text, "~>", at)
    :closer(kind) => appears_at(text, kind.closer, at)
  }
}

pub spec fn has_no_token(text: [u8]) -> Bool {
  every at in 0..text.size {
    every token: Token { not token.is_at(text, at) }
  }
}

// Returns the token that begins at a position. Tokens can overlap, as in {--}, and whoever reads
// from left to right then finds the opener. That's the safe reading, since an opener that's left
// unclosed deletes nothing.
pub inline fn token_at(text: [u8], at: Size) -> Token? {
  claim every token: Token { (result == token) == token.is_at(text, at) }

  match text[at..] {
    ['{', '+', '+', ..] => :opener(:insertion)
    ['{', '-', '-', ..] => :opener(:deletion)
    ['{', '~', '~', ..] => :opener(:replacement)
    ['{', '=', '=', ..] => :opener(:highlight)
    ['{', '>', '>', ..] => :opener(:comment)
    ['+', '+', '}', ..] => :closer(:insertion)
    ['-', '-', '}', ..] => :closer(:deletion)
    ['~', '~', '}', ..] => :closer(:replacement)
    ['=', '=', '}', ..] => :closer(:highlight)
    ['<', '<', '}', ..] => :closer(:comment)
    ['~', '>', ..] => :arrow
    else => none
  }
}
