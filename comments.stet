// Reads a comment's author and words, and finds the passage that a comment follows.

import ./span { Span }

// Every byte outside ASCII counts, so that a name can be in any script.
fn is_name_byte(byte: u8) -> Bool {
  byte is 'a'..='z' | 'A'..='Z' | '0'..='9' | '_' | '-' | '.' | '+' | '@' | 0x80..=0xff
}

pub data Comment { author: Text?, words: Span }

// Reads a comment, given its span from opener to closer. A name only counts if it's alone or has a
// colon after it, so "@bob can you check?" is all words.
pub fn read_comment(source: Str, span: Span) -> Comment {
  inside = Span { start: span.start + 3, end: span.end - 3 }.trimmed(source)
  (first, rest) = inside.text_in(source).cut(':')
  if first.strip_prefix("@") is some(name)
      and not name.is_empty()
      and name.bytes.all(is_name_byte) {
    words = Span { start: inside.end - (rest?.size else 0), end: inside.end }
    return Comment { author: name, words: words.trimmed(source) }
  }

  Comment { author: none, words: inside }
}

// The latest passage as a text is read. A passage ends at a line break or a comment, and has no
// whitespace around it.
pub type Passage { pub readonly span: Span, has_ended: Bool }

pub fn Passage.new() -> Passage { Passage { span: Span.empty_at(0), has_ended: true } }

pub fn Passage.end(edit self) { @has_ended = true }

// Takes in the next part of the source.
pub fn Passage.extend(edit self, source: Str, part: Span) {
  var start = part.start
  for line in part.text_in(source).split('\n') {
    if start > part.start { @end() }
    words = Span { start, end: start + line.size }.trimmed(source)
    if not words.is_empty() {
      @span = if @has_ended { words } else { @span.up_to(words.end) }
      @has_ended = false
    }

    start += line.size + 1
  }
}
