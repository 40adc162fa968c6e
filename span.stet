import unicode

// A stretch of a text, as byte offsets from its start. The byte at `end` isn't part of it.
pub data Span { start: Size, end: Size } where start <= end

pub fn Span.size(self) -> Size { @end - @start }

pub fn Span.is_empty(self) -> Bool { @start == @end }

pub fn Span.has(self, position: Int) -> Bool { @start <= position < @end }

// Whether the span is within a text, and cuts none of its characters in two.
pub fn Span.fits(self, text: Str) -> Bool {
  @end <= text.size and text.is_boundary(@start) and text.is_boundary(@end)
}

pub fn Span.text_in(self, text: Str) -> Str {
  require @fits(text)

  text[@start..@end]
}

pub fn Span.empty_at(position: Size) -> Span { Span { start: position, end: position } }

// Returns the span with the same start and another end.
pub fn Span.up_to(self, end: Size) -> Span { Span { start: @start, end } }

// Returns the span without the whitespace at either end.
pub fn Span.trimmed(self, text: Str) -> Span {
  (_, rest) = unicode.split_prefix_where(@text_in(text), c => c.is_space())
  start = @end - rest.size
  Span { start, end: start + unicode.trim(rest).size }
}

pub spec fn Span.encloses(self, inner: Span) -> Bool { @start <= inner.start and inner.end <= @end }

pub spec fn Span.overlaps(self, other: Span) -> Bool { @start < other.end and other.start < @end }
