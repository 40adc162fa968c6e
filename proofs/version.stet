// What follows from a version's runs being copies of its origins.

part of version

pub proof fn Version.copies_just(self, source: [u8], spans: [Span]) {
  require @is_made_of(source, spans)
  claim @is_copied_from(source)
  claim every origin in 0..source.size {
    have(spans, origin) == any position in 0..@text.size { @copies(position, origin) }
  }

  prove every i, span in @origins {
    every origin in span.start..span.end { @copies(@runs[i].start + origin - span.start, origin) }
  }
}

proof fn copies_join_alike(text: [u8], runs: [Span], source: [u8], origins: [Span]) {
  require are_copies(text, runs, source, origins)
  claim joined(text, runs) == joined(source, origins)

  if runs.size > 0 {
    last = runs.size - 1
    copies_join_alike(text, runs[..last], source, origins[..last])
  }
}
