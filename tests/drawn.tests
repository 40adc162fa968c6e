// Draws documents, and requests on them, for the tests of making marks.

import reviewmarks { Decision, Document, Edit, Remark, Reply, Request, Span, parse }
import ./composing { Stroke, compose }
import ./helpers { pending_ids }

// Each bit of punctuation ends in a separator, so that no text has problems. Spaces and comments
// are common, since most of the rules are about those.
const scraps: List<Text> = [
  "a",
  "é",
  " ",
  " ",
  "\u{3000}",
  "\n",
  `{>>b<<}`,
  ` {>>@cy: d<<}`,
  `{>>@bob<<}`,
  `{--z--}`,
  `{>><<}`,
  `{{>><<}`,
  `--{>><<}`,
  `~{>><<}`,
  `>{>><<}`,
  `}`,
]

const shapes: List<List<Text>> = [
  [`{++`, `++}`],
  [`{++x++}`],
  [`{++`, `++}{>>@bob<<}`],
  [`{--`, `--}`],
  [`{--`, `--}{++`, `++}{>>@bob<<}`],
  [`{~~`, "~>", `~~}`],
  [`{~~y~>`, `~~}`],
  [`{==`, `==}`],
]

const new_texts: List<Text> = [
  "",
  "",
  "a",
  " ",
  "é\n",
  `{`,
  `}`,
  "~",
  "~>",
  "++",
  `--}`,
  `{==`,
  `~~}`,
  `{>>`,
  `<<}`,
  `{>><<}`,
]

const wordings: List<Text> = ["w", " @bob\n", `{>>@x<<} ++} <`, `{`]

type Scrap = Int where 0 <= it < scraps.size
type Shape = Int where 0 <= it < shapes.size
type NewText = Int where 0 <= it < new_texts.size
type Wording = Int where 0 <= it < wordings.size
type Length = Int where 0 <= it <= 6

pub type Step = scrap(Scrap) | open(Shape) | close
pub type Steps = List<Step> where it.size <= 30
pub type Picks = List<(u8, Decision)> where it.size <= 3

// A u8 picks a place or a mark.
pub type Wish =
  | change(u8, Length, NewText, Wording?)
  | insert(u8, NewText)
  | remark(u8, Length, Wording)
  | reply(u8, Wording)

pub type Wishes = List<Wish> where it.size <= 8

fn source_of(steps: [Step]) -> Text {
  compose(steps.map(step => match step {
    :scrap(index) => Stroke.text(scraps[index])
    :open(index) => Stroke.open(shapes[index])
    :close => Stroke.close
  }))
}

pub fn document_of(steps: [Step], picks: Picks) -> Document {
  var document = parse(source_of(steps))
  for (pick, decision) in picks {
    pending = pending_ids(document)
    if not pending.is_empty() { document.settle(pending[Int(pick) % pending.size], decision) }
  }

  document
}

// Returns requests that have no flaws of their own, but may overlap.
pub fn requests_of(wishes: [Wish], document: Document) -> List<Request> {
  revised = document.text(:revised)
  pending = pending_ids(document)
  wishes.filter_map(wish => match wish {
    :change(pick, length, text, reason) => some(Request.edit(Edit {
      span: span_in(revised, pick, length),
      text: new_texts[text],
      reason: reason.map(index => wordings[index]),
    }))
    :insert(pick, text) =>
      some(Request.edit(Edit { span: span_in(revised, pick, 0), text: new_texts[text] }))
    :remark(pick, length, words) => {
      span = span_in(revised, pick, length + 1)
      if span.is_empty() { return none }
      some(Request.remark(Remark { span, words: wordings[words] }))
    }
    :reply(pick, words) => {
      if pending.is_empty() { return none }
      some(Request.reply(Reply { id: pending[Int(pick) % pending.size], words: wordings[words] }))
    }
  })
}

fn span_in(text: Str, pick: u8, length: Size) -> Span {
  places = List.filled_by(text.size + 1, at => at).filter(at => text.is_boundary(at))
  first = Int(pick) % places.size
  Span { start: places[first], end: places[min(first + length, places.size - 1)] }
}
