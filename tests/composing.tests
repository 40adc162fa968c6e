// Writes a text with nested marks. Each file of tests draws its own scraps and marks, to suit the
// rules that it checks, and turns them into strokes.

import reviewmarks { Kind }

pub type Stroke =
  | text(Text)
  | open(List<Text>)  // Writes the first of these tokens, and owes the rest.
  | close             // Writes the next token that the innermost open mark owes, if there is one.

// Every mark is closed by the end, and they nest properly unless some text breaks them.
pub fn compose(strokes: [Stroke]) -> Text {
  var text = "", owed = List<Text>()
  for stroke in strokes {
    match stroke {
      :text(scrap) => text.add(scrap)
      :open(tokens) => {
        text.add(tokens[0])
        owed += tokens[1..].reversed()
      }
      :close => if owed.pop() is some(token) { text.add(token) }
    }
  }

  text + owed.reversed().join("")
}

pub fn tokens_of(kind: Kind) -> List<Text> {
  if kind == :replacement { [kind.opener, "~>", kind.closer] } else { [kind.opener, kind.closer] }
}
