// A program that uses the package. It lists the suggestions on a draft, accepts Ann's, rejects
// Bob's, and follows a word from the original into the revised text.

import reviewmarks { Document, Mark }

const draft = `The {~~quick~>sly~~}{>>@ann<<} fox {++often {--loudly --}++}{>>@bob<<}jumps`
  + ` over the {--lazy --}{>>@cy<<}{>>@ann: Is it, though?<<}dog.`

fn describe(document: Document, mark: Mark) -> Text {
  match mark.body {
    :insertion(added) => "adds '{document.quote(added)}'"
    :deletion(removed) => "removes '{document.quote(removed)}'"
    :replacement(removed, added) =>
      "changes '{document.quote(removed)}' to '{document.quote(added)}'"
    :highlight(passage) => "highlights '{document.quote(passage)}'"
    :comment(words, :mark(id)) => "says of {id}: {document.quote(words)}"
    :comment(words, :passage(passage)) =>
      "says of '{document.quote(passage)}': {document.quote(words)}"
  }
}

fn main() {
  var document = reviewmarks.parse(draft)
  for mark in document.marks() {
    condition = if mark.depends_on is some(outer) {
      ", if you {outer.needs.name} {outer.change}"
    } else {
      ""
    }

    Console.print("{mark.id}. {mark.author else "someone"} {describe(document, mark)}{condition}")
  }

  // Settling one mark can drop others, so each is only settled if it's still pending.
  for mark in copy document.marks() {
    if document.status(mark.id) != :pending or mark.body is :comment(_, _) { continue }
    if mark.author == "ann" { document.settle(mark.id, :accept) }
    if mark.author == "bob" { document.settle(mark.id, :reject) }
  }

  original = document.version(:original)
  revised = document.version(:revised)
  Console.print("marked:   {document.text(:marked)}")
  Console.print("original: {original.text}")
  Console.print("revised:  {revised.text}")

  if original.text.find_bytes("dog") is some(from)
      and original.map_position(from, revised) is some(to) {
    Console.print("'dog' moves from byte {from} to byte {to}")
  }
}
