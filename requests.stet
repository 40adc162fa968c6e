// What a program can ask to have marked, and why that may be refused.

import unicode
import ./problems { Problem }
import ./review { Status }
import ./span { Span }
import ./tokens { token_at }

// The span is in the revised text, and `text` takes its place.
pub data Edit { span: Span, text: Text, reason: Text? = none }

pub data Remark { span: Span, words: Text }

// The id is that of a pending mark, which may be a comment.
pub data Reply { id: Int, words: Text }

pub type Request = edit(Edit) | remark(Remark) | reply(Reply)

// Why no marks were made. A request is named by its index in the list.
pub type Objection = broken_marks(List<Problem>) | invalid_name | bad_request(Size, Flaw)

pub type Flaw =
  | span_does_not_fit
  | empty_span
  | overlaps(Size)  // The other request, which is earlier in the list.
  | not_pending
  | blank_words
  | unpaired_comment_token

Objection is Shown {
  fn text(self) -> Text {
    match self {
      :broken_marks(problems) => problems.map(problem => "{problem}").join("; ")
      :invalid_name => "the author's name wouldn't be read as a name"
      :bad_request(index, flaw) => "request {index}: " + match flaw {
        :span_does_not_fit => "its span doesn't fit the revised text"
        :empty_span => "a remark's span can't be empty"
        :overlaps(other) => "its span overlaps that of request {other}"
        :not_pending => "the mark that it replies to isn't pending"
        :blank_words => "its comment is blank"
        :unpaired_comment_token => `its comment has a {>> or a <<} that isn't one of a pair`
      }
    }
  }
}

// Returns what's wrong with a request, whatever the others are.
pub fn Request.flaw(self, revised: Str, statuses: [Status]) -> Flaw? {
  match self {
    :edit(Edit { span, reason, .. }) => {
      if not span.fits(revised) { return :span_does_not_fit }
      flaw_in_words(try reason)
    }
    :remark(Remark { span, words }) => {
      if not span.fits(revised) { return :span_does_not_fit }
      if span.is_empty() { :empty_span } else { flaw_in_words(words) }
    }
    :reply(Reply { id, words }) => {
      if statuses.get(id) == :pending { flaw_in_words(words) } else { :not_pending }
    }
  }
}

// Comments pair by depth, so a token on its own would end this one early, or take in later text.
fn flaw_in_words(words: Str) -> Flaw? {
  if unicode.trim(words).is_empty() { return :blank_words }

  var depth = 0
  for at in 0..words.size {
    match token_at(words, at) {
      some(:opener(:comment)) => depth += 1
      some(:closer(:comment)) => depth -= 1
      else => {}
    }

    if depth < 0 { break }
  }

  if depth == 0 { none } else { :unpaired_comment_token }
}
