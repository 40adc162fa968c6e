# reviewmarks
A package that parses the review marks that people type into plain text, and lets you accept or
reject each one. You can then get the remaining marked text, the original or the revised text, and
map positions among them.

Add it to a Stet project with `stet add PATH/TO/THIS/FOLDER review/reviewmarks`.

```stet
import review/reviewmarks

fn main() {
  var document = reviewmarks.parse(`The {~~quick~>sly~~} fox {++ran {--far --}++}home{--!--}`)
  document.settle(0, :accept)  // Marks are numbered from 0, in the order in which they begin.
  document.settle(1, :reject)  // This drops the deletion that's inside it.

  Console.print(document.text(:marked))  // The sly fox home{--!--}
  Console.print(document.text(:original))  // The quick fox home!
  Console.print(document.text(:revised))  // The sly fox home

  // "fox" is at byte 10 of the original, and at byte 8 of the revised text.
  moved = document.version(:original).map_position(10, document.version(:revised))
  if moved is some(position) { Console.print("{position}") }
}
```

demo/main.stet is a longer program, which lists marks and settles them by author.

## The marks
| Mark | Meaning |
|-|-|
| `{++new++}` | Insert this. |
| `{--old--}` | Delete this. |
| `{~~old~>new~~}` | Replace this. |
| `{==passage==}` | Highlight this. |
| `{>>why?<<}` or `{>>@bob: why?<<}` | A comment, or a comment by Bob. |
| `{++new++}{>>@ann<<}` | A name by itself signs the mark before it, and becomes its `author`. |
| `{>><<}` | Nothing. It separates characters that would otherwise be read as a mark's own. |

Marks can span lines and nest to any depth, but are plain text inside a comment. A comment is
attached to the change or highlight that it follows, or else to the passage before it.

A mark that's inside a change depends on it, and is dropped if the text around it goes. You can
settle the inner mark first, but it's still dropped in that case.

To write a mark's punctuation as text, split it with `{>><<}`, as in `i+{>><<}+}`. You also need
that when a mark's text ends with `{`, as in `{++\emph{{>><<}++}`. The marked text that you get back
has these separators wherever they're needed, so it's safe to save it and parse it again.

## Broken marks
`parse` fails with `BrokenMarks` if a mark is unclosed, a closer has no opener, or a replacement
doesn't have exactly one `~>`. It gives the line and column of each. `parse_lenient` reads any text.
It lists the same things in `document.problems`, and keeps each broken mark in every version as
plain text. A mark that has an unclosed one inside it counts as unclosed too.

## Calls
| Call | What it does |
|-|-|
| `document.marks()` | Lists every mark, with its `id`, `span`, `body`, `author`, `comments` and `depends_on`. |
| `document.quote(span)` | Returns a part of the source, such as the text in a mark's body. |
| `document.status(id)` | Returns `:pending`, `:settled(decision)` or `:dropped`. |
| `document.settle(id, decision)` | Accepts or rejects a mark, and drops its comments. It fails unless the mark is pending. Either decision clears a highlight or a comment. |
| `document.settle_all(decision)` | Does that to every pending mark. |
| `document.dependencies(id)` | Lists the changes that a mark is inside, and the decision that it needs on each. |
| `mark.drops(decision, other)` | Says whether a decision would drop another mark. |
| `mark.is_independent_of(other)` | Says whether neither mark can drop the other. |
| `document.text(view)` | Returns one of the texts below. |
| `document.version(view)` | Returns that text in a form that can map positions. |
| `version.map_position(at, target, lean)` | Finds a position in another version. It stays with the character to its `:right`, unless you pass `:left`. |
| `version.map_span(span, target)` | Finds a span in another version. It's empty if nothing is left. |

| View | Accepted changes | Pending changes |
|-|-|-|
| `:source` | as they were typed | as they were typed |
| `:marked` | made | still marked |
| `:original` | not made | not made |
| `:current` | made | not made |
| `:revised` | made | made |

Positions are byte offsets in UTF-8, and a mark's spans are in the `:source` view. A version is a
snapshot, so you can map from one that you took before settling to one that you took after. Ids don't
change as you settle, but parsing the marked text numbers its marks afresh.

Parsing and making a version take linear time, and mapping a position takes logarithmic time.
Settling a mark takes time in proportion to its comments and the marks in the text that it throws
away, plus at most one binary search. `settle_all` takes O(n log n) time for n marks at worst.

## What's proved
These hold for every text, whenever the calls return. reviewmarks.stet and proved.stet state them.
- After you reject everything in a newly parsed text, its current and revised texts equal its
  original. Settling a mark never changes the original.
- Two independent pending marks can be settled in either order, and leave identical documents.
- Rejecting an insertion drops every mark that begins inside its text.
- Settling succeeds exactly when the mark is pending, and changes the status of no other mark but
  those that it drops. A refusal changes nothing.
- Parsing, making a version and listing a mark's dependencies never loop forever.

## What's only tested
- That the parser finds the right marks, authors, subjects and dependencies, and that each view,
  including the original, has the right text. These are checked by examples, and all but authors and
  passages against a model that rewrites a tree.
- That a forgotten closer or arrow is reported, and loses no text.
- That the marked text means the same when it's parsed again, even if it's made of scraps of marks.
- The mapping of positions.
- That no text makes the package panic, including one of 15 MB and one that nests 200,000 deep.

Indexes are checked at run time, and `quote` panics if it's given a span that doesn't fit the source.
