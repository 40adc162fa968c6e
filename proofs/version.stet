// What follows from a version's runs being copies of its origins, and why a span that has the whole
// of a replacement's side, or a position at its edge, finds that replacement.

part of version

pub proof fn Version.copies_just(self, source: [u8], spans: [Span]) {
  require @is_made_of(source, spans)
  claim @is_copied_from(source)
  claim every origin in 0..source.size {
    have(spans, origin) == any position in 0..@text.size { @copies(position, origin) }
  }

  @copies_every_origin()
}

proof fn copies_join_alike(text: [u8], runs: [Span], source: [u8], origins: [Span]) {
  require are_copies(text, runs, source, origins)
  claim joined(text, runs) == joined(source, origins)

  if runs.size > 0 {
    last = runs.size - 1
    copies_join_alike(text, runs[..last], source, origins[..last])
  }
}

// Whether the bytes that two texts have in common are on the same sides of a position in each.
spec fn keeps_sides(from: [Span], here: Int, to: [Span], there: Int) -> Bool {
  from.size == to.size and every i, span in from {
    clamped(here - span.start, span) == clamped(there - to[i].start, span)
  }
}

spec fn clamped(offset: Int, span: Span) -> Int { min(max(offset, 0), span.size()) }

// Whether `map_span` would take in a replacement. Each of the span's ends has to be in the
// discarded side, or else past the replacement already.
spec fn Version.leads_to(self, span: Span, choice: Choice) -> Bool {
  start = carry(span.start, @runs, @origins, @source_size, :right)
  end = carry(span.end, @runs, @origins, @source_size, :left)
  @has_all(span, choice.replacement)
    and (start <= choice.replacement.start or choice.discarded.has(start))
    and (end >= choice.replacement.end or choice.discarded.has(end - 1))
}

proof fn Version.whole_side_is_found(self, span: Span, choice: Choice) {
  spec whole = choice.replacement

  require @has_just(choice.discarded, whole), @selects(span, whole)

  claim @leads_to(span, choice)

  @copies_every_origin()
  @text_between_ends_in_copies(whole.start, whole.end)
  @span_keeps_its_bytes(span)
}

proof fn Version.copies_every_origin(self) {
  claim every origin in 0..@source_size {
    if have(@origins, origin) { @has_byte(origin) }
  }

  prove every i, span in @origins {
    every origin in span.start..span.end { @copies(@runs[i].start + origin - span.start, origin) }
  }
}

proof fn Version.text_between_ends_in_copies(self, start: Size, end: Size) {
  spec own = @text_between(start, end)

  require not own.is_empty(), @source_size > 0

  claim any origin in start..end { @copies(own.start, origin) }
  claim any origin in start..end { @copies(own.end - 1, origin) }

  prove none_is_empty(@runs)
  prove have(@runs, own.start) and have(@runs, own.end - 1)
  prove every i, run in @runs {
    every at in run.start..run.end { @copies(at, @origins[i].start + at - run.start) }
  }
}

proof fn Version.span_keeps_its_bytes(self, span: Span) {
  spec start = carry(span.start, @runs, @origins, @source_size, :right)
  spec end = carry(span.end, @runs, @origins, @source_size, :left)

  claim every position in span.start..span.end {
    every origin in 0..@source_size {
      if @copies(position, origin) { start <= origin < end }
    }
  }
}

proof fn Version.whole_sides_are_found(self, span: Span, choices: [Choice]) {
  claim every choice in choices {
    if @has_just(choice.discarded, choice.replacement) and @selects(span, choice.replacement) {
      @leads_to(span, choice)
    }
  } by {
    @whole_side_is_found(span, choice)
  }
}

// Where `carry` takes the end of a part of the source that a position with this lean would be at.
spec fn Version.edge_of(self, part: Span, lean: Lean) -> Int {
  carry(if lean == :left { part.end } else { part.start }, @origins, @runs, @text.size, lean)
}

proof fn Version.has_one_edge(self, position: Int, lean: Lean, part: Span) {
  require @is_edge_of(position, lean, part)
  claim position == @edge_of(part, lean)
  claim not @text_between(part.start, part.end).is_empty()

  @text_between_ends_in_copies(part.start, part.end)
}

proof fn Version.edges_are_found(self, position: Size, lean: Lean, target: Version) {
  spec in_source = carry(position, @runs, @origins, @source_size, lean)

  claim every choice in target.choices {
    whole = choice.replacement
    if @has_just(choice.discarded, whole) and @is_edge_of(position, lean, whole) {
      choice.discarded.has(if lean == :left { in_source - 1 } else { in_source })
        and position == @edge_of(whole, lean)
        and not @text_between(whole.start, whole.end).is_empty()
    }
  } by {
    @has_one_edge(position, lean, choice.replacement)
  }

  claim every choice in target.choices {
    every there in 0..=target.text.size {
      if target.is_edge_of(there, lean, choice.replacement) {
        there == target.edge_of(choice.replacement, lean)
      }
    }
  } by {
    target.has_one_edge(there, lean, choice.replacement)
  }
}
