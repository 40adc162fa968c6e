// Reads a comment's author and words, and finds the passage that a comment follows.

import unicode
import ./span { Span }
import ./tokens { Token }

// A name can be in any script. Other punctuation and spaces are left out, or a reply that used them
// would be taken for one long name, and its words lost.
fn is_name_char(c: Char) -> Bool {
  match unicode.category(c) {
    :uppercase_letter | :lowercase_letter | :titlecase_letter | :modifier_letter | :other_letter =>
      true
    :nonspacing_mark | :spacing_mark | :enclosing_mark => true
    :decimal_number | :letter_number | :other_number => true
    // Persian and Indic names are spelled with these joiners.
    :format => c is '\u{200c}' | '\u{200d}'
    else => c is '_' | '-' | '.' | '+' | '@' | '\'' | '’' | '·' | '・'
  }
}

pub fn is_name(text: Str) -> Bool {
  (name, rest) = unicode.split_prefix_where(text, is_name_char)
  not name.is_empty() and rest.is_empty()
}

// Whether a text has nothing but spaces and tabs, which don't part a comment from a mark.
pub fn is_gap(text: Str) -> Bool {
  for c in text.chars {
    if c != '\t' and unicode.category(c) != :space_separator { return false }
  }

  true
}

pub data Comment { author: Text?, words: Span }

// Reads a comment, given its span from opener to closer. A name only counts if it's alone or has a
// colon after it, so "@bob can you check?" is all words. The colon may be full-width.
pub fn read_comment(source: Str, span: Span) -> Comment {
  start = span.start + Token.opener(:comment).size()
  end = span.end - Token.closer(:comment).size()
  inside = Span { start, end }.trimmed(source)
  if inside.text_in(source).strip_prefix("@") is some(signed) {
    (name, rest) = unicode.split_prefix_where(signed, is_name_char)
    after_colon = rest.strip_prefix(":") else rest.strip_prefix("：")
    if not name.is_empty() and (rest.is_empty() or after_colon is not none) {
      words = Span { start: inside.end - (after_colon?.size else 0), end: inside.end }
      return Comment { author: name, words: words.trimmed(source) }
    }
  }

  Comment { author: none, words: inside }
}

// The latest passage as a text is read. A passage ends at a line break or a comment about a
// passage, and has no whitespace around it. It may have marks in it, but their tokens alone don't
// make one. It isn't told of their signatures and comments, so it has those only between its other
// parts.
pub type Passage { pub readonly span: Span, progress: Progress }

// What has been read since the last line break or comment about a passage.
type Progress = blank | tokens_from(Size) | text

pub fn Passage.new() -> Passage { Passage { span: Span.empty_at(0), progress: :blank } }

pub fn Passage.end(edit self) { @progress = :blank }

// Takes in a token of a whole mark.
pub fn Passage.add_token(edit self, token: Span) {
  match @progress {
    :blank => @progress = :tokens_from(token.start)
    :tokens_from(_) => {}
    :text => @span = @span.up_to(token.end)
  }
}

// Takes in a part of the source that's read as text.
pub fn Passage.add_text(edit self, source: Str, part: Span) {
  var start = part.start
  for line in part.text_in(source).split('\n') {
    if start > part.start { @end() }
    words = Span { start, end: start + line.size }.trimmed(source)
    if not words.is_empty() {
      @span = match @progress {
        :blank => words
        :tokens_from(first) => Span { start: first, end: words.end }
        :text => @span.up_to(words.end)
      }

      @progress = :text
    }

    start += line.size + 1
  }
}
