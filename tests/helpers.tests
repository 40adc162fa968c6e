// Helpers that several files of tests share. They only call the package, and model none of it.

import reviewmarks { Annotated, Decision, Document, Request, parse }

pub fn pending_ids(document: Document) -> List<Int> {
  document.marks().map(mark => Int(mark.id)).filter(id => document.status(id) == :pending)
}

pub fn after_settling(take document: Document, id: Int, decision: Decision) -> Document {
  document.settle(id, decision)
  document
}

pub fn marked_after(take document: Document, id: Int, decision: Decision) -> Text {
  after_settling(document, id, decision).text(:marked)
}

pub fn annotated(source: Str, requests: [Request]) -> Annotated {
  parse(source).annotate("ann", requests)
}

// Describes the pending marks, apart from those that are left out. It names marks by their order
// among those, so that the words don't depend on their ids or positions.
pub fn describe_pending(document: Document, left_out: [Int] = []) -> List<Text> {
  ids = pending_ids(document).filter(id => not left_out.has(id))
  ids.map(id => {
    mark = document.marks()[id]
    what = match mark.body {
      :comment(words, :mark(subject)) => "{document.quote(words)} on {ids.find(subject) else -1}"
      :comment(words, :passage(_)) => "{document.quote(words)} on a passage"
      else => "{document.source[mark.span.start..mark.span.start + 3]}"
    }

    chain = (document.dependencies(id) else panic("a mark"))
      .filter(link => document.status(link.change) == :pending)
      .map(link => (ids.find(link.change) else -1, link.needs))
    "{what} by {mark.author else "nobody"}, which needs {chain}"
  })
}
