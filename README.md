# reviewmarks
Reviewers of plain text can suggest changes by typing marks such as `{++added++}`, `{--removed--}`
and `{~~old~>new~~}`. This package parses those marks, and lets your program accept or reject each
one. You can then get the text with the marks that remain, the original text or the revised text,
and map positions among them. A program such as a spelling checker can also make marks of its own.

Add it to a Stet project with `stet add PATH/TO/THIS/FOLDER review/reviewmarks`.

## Parsing, settling and getting a text
`parse` reads a text, and returns a document. To *settle* one of its marks is to accept or reject
it, and until then the mark is *pending*. At any stage, `text` gives you the document in the view
that you ask for.

```stet
import review/reviewmarks

fn main() {
  var document = reviewmarks.parse(`The {~~quick~>sly~~} fox {++ran {--far --}++}home{--!--}`)
  document.settle(0, :accept)  // Marks are numbered from 0, in the order in which they begin.
  document.settle(1, :reject)  // This drops the deletion that's inside it.

  Console.print(document.text(:marked))  // The sly fox home{--!--}
  Console.print(document.text(:original))  // The quick fox home!
  Console.print(document.text(:revised))  // The sly fox home

  // "fox" is at byte 10 of the original, and at byte 8 of the revised text.
  moved = document.version(:original).map_position(10, document.version(:revised))
  if moved is some(position) { Console.print("{position}") }
}
```

demo/main.stet is a longer program, which lists marks and settles them by author.

## The marks
| Mark | Meaning |
|-|-|
| `{++new++}` | Insert this. |
| `{--old--}` | Delete this. |
| `{~~old~>new~~}` | Replace this. |
| `{==words==}` | Highlight this. |
| `{>>why?<<}` or `{>>@bob: why?<<}` | A comment, or a comment by Bob. |
| `{++new++}{>>@ann<<}` | A name by itself is the *signature* of the mark before it, and becomes its `author`. |
| `{--old--}{++new++}{>>@ann<<}` | One signature counts for both. |

Insertions, deletions and replacements are the *changes*. Marks can span lines and nest to any
depth, but they're plain text inside a comment. A mark that's inside a change depends on it, and is
*dropped* if the text around it goes. You can settle the inner mark first, but it's still dropped in
that case.

### Comments and passages
A comment is attached to the change or highlight that it follows, or whose text it begins. Settling
that mark drops its comments.

Any other comment is about the *passage* before it. That's the last line that has text, back to the
start of that line or to an earlier comment about a passage. A passage runs on over signatures and
the comments on marks, so correcting a word leaves a comment about its whole sentence.

### Authors
CriticMarkup, whose marks these are, has no way to write an author. So a name goes inside a comment,
where other tools pass over it. A name is one unbroken word after the `@`, and may have either
apostrophe, as in `{>>@o'brien<<}`. The colon after a name can be `:` or the full-width `：`. The
first of either ends the name, and any later one is among the words.

A deletion that has no signature of its own, and is directly followed by a signed insertion, has
that insertion's author. So both marks in `{--quick--}{++sly++}{>>@ann<<}` are Ann's. Nothing may
lie between the two, not even a space, a comment or a separator. The insertion may be signed in any
way, and the pair may be at any depth. No other pair shares a signature, and the marks inside this
one don't. They're still two marks, each with its own id and comments, and each is settled by
itself.

### Separators
An empty comment, `{>><<}`, is a *separator*. It means nothing, and only keeps apart what's on
either side of it. It has three uses.

- It splits a mark's punctuation so that it's read as text, as in `i+{>><<}+}`. You also need that
  when a mark's text ends with `{`, as in `{++\emph{{>><<}++}`.
- It parts a comment or a signature from the mark before it, as a word does. So the comment in
  `{++a++}{>><<}{>>why?<<}` is about the passage.
- It parts a deletion from the insertion after it, so that they don't share a signature.

### Broken marks
A mark's *tokens* are its opener, such as `{++`, its closer, such as `++}`, and a replacement's
`~>`. `parse` fails with `BrokenMarks` if a mark is unclosed, a replacement doesn't have exactly one
`~>`, or a closer is *stray*, which means that it has no opener. It gives the line and column of
each. A mark that has an unclosed one inside it counts as unclosed too.

`parse_lenient` reads any text. It lists the same things in `document.problems`, and treats each
broken mark as plain text, which only goes if a whole mark around it throws it away.

## Calls
| Call | What it does |
|-|-|
| `parse(text)` | Returns a document, or fails if the text has a broken mark. |
| `parse_lenient(text)` | Returns a document for any text. |
| `document.marks()` | Lists every mark, with its `id`, `span`, `body`, `author`, `comments` and `depends_on`. |
| `document.quote(span)` | Returns a part of the source, such as the text in a mark's body. |
| `document.status(id)` | Returns `:pending`, `:settled(decision)` or `:dropped`. |
| `document.settle(id, decision)` | Accepts or rejects a mark, and drops its comments. It fails unless the mark is pending. Either decision clears a highlight or a comment. |
| `document.settle_all(decision)` | Does that to every pending mark. |
| `document.dependencies(id)` | Lists the changes that a mark is inside, and the decision that it needs on each. |
| `mark.drops(decision, other)` | Says whether a decision would drop another mark. |
| `mark.is_independent_of(other)` | Says whether neither mark can drop the other. |
| `document.annotate(author, requests)` | Returns a new document that has more marks, and their ids. See "Making marks". |
| `document.text(view)` | Returns the text of one of the views below. |
| `document.version(view)` | Returns that text in a form that can map positions. |
| `version.map_position(at, target, lean)` | Finds a position in another version. It stays with the character to its `:right`, unless you pass `:left`. |
| `version.map_span(span, target)` | Finds a span in another version, with any text that was added inside it, and the replacement of any words that it has the whole of. It may be empty. |

A decision is `:accept` or `:reject`. Ids don't change as you settle.

## Views
| View | Accepted changes | Pending changes |
|-|-|-|
| `:source` | as they were typed | as they were typed |
| `:marked` | made | still marked |
| `:original` | not made | not made |
| `:current` | made | not made |
| `:revised` | made | made |

The original never changes, whatever you accept. The text with what you've accepted is `:current`.

## Mapping
A *version* is the text of a view, in a form that can map positions and spans to another. It's a
snapshot, so you can map from one that you took before settling to one that you took after.
Documents that were parsed from the same text, byte for byte, map to each other whatever has been
settled in each. Positions are byte offsets in UTF-8, and a mark's spans are in the `:source` view.

A replacement's old text and new text are its two *sides*. Say that a version has only one side, and
the target has only the other. If a span has all that its version has of that side, and that's at
least one character, it takes in all that the target has of the other. This goes both ways, and at
any depth. So in `{~~quick~>sly~~} {~~fox~>hen~~}`, "quick fox" maps to "sly hen" and back, but
"quick fo" maps to "sly ".

Likewise, a position just before the first of those characters, leaning right, maps to the start of
what the target has of the other side. One just after the last, leaning left, maps to the end of
that. So a cursor before "sly" goes to before "quick". An empty span goes where a position that
leans left does.

## Saving
To *save* is to take the `:marked` text, and parse it again when you want to carry on. The package
writes no files, so where you keep that text is up to you. Parsing it gives a new document, which
numbers its marks and finds its comments' passages afresh. The marked text has separators wherever
they're needed, so it's read back as the same pending marks.

Settling, saving and making marks never change a pending mark's author. If you accept just that
insertion, the deletion is given a signature of its own, and the marked text is
`{--quick--}{>>@ann<<}sly`. The same happens if a new mark or a reply comes between the two. If a
deletion that has no author comes to be directly before a signed insertion, a separator parts them.

To carry a selection across a save, use a text that both documents have. The old `:current` is the
new `:original`, and the `:revised` text is the same in both until you settle more. A selection in
either of those keeps its offsets, and maps on from there as it would have without the save, with
one exception that's under "Limits". For a selection in any other view, map it before the save,
straight to the text that you want it in.

```stet
import review/reviewmarks { Span }

fn main() {
  var document = reviewmarks.parse(`{++A ++}{~~quick~>sly~~} fox`)
  document.settle(0, :accept)
  selection = Span { start: 2, end: 7 }
  Console.print(selection.text_in(document.text(:current)))  // quick

  // The old current text is the new original, so the selection is the same span there.
  saved = reviewmarks.parse(document.text(:marked))
  revised = saved.version(:revised)
  moved = saved.version(:original).map_span(selection, revised)
  if moved is some(span) { Console.print(span.text_in(revised.text)) }  // sly
}
```

## Making marks
`annotate` takes an author's name and a list of requests. It returns a new `document`, whose source
is the old marked text with the new marks in it, and the `ids` there of the marks and comments that
each request made. The new revised text is the old one with the edits made, whatever punctuation
they have, and the new original is the old current text.

```stet
import review/reviewmarks { Edit, Reply, Span }

fn main() {
  document = reviewmarks.parse(`One {++sly ++}fox`)
  made = document.annotate("ann", [
    :edit(Edit { span: Span { start: 0, end: 3 }, text: "A", reason: "shorter" }),
    :reply(Reply { id: 0, words: "Yes." }),
  ])

  // {~~One~>A~~}{>>@ann<<}{>>@ann: shorter<<} {++sly ++}{>>@ann: Yes.<<}fox
  Console.print(made.document.source)
  Console.print("{made.ids}")  // [[0, 1], [3]]

  // To carry a position over, reject the new marks in a copy. That has the old revised text, and
  // maps to any version of the new document.
  var undone = copy made.document
  for ids in made.ids {
    for id in ids {
      if undone.status(id) == :pending { undone.settle(id, :reject) }
    }
  }

  // "sly" was at byte 4 of the revised text, and is now at byte 2.
  moved = undone.version(:revised).map_position(4, made.document.version(:revised))
  if moved is some(position) { Console.print("{position}") }
}
```

A position in the old `:current` text needs no copy, since it's the same position in the new
`:original`. To carry one from any other view, first map it to the old `:revised` or `:current`.

| Request | What it makes |
|-|-|
| `:edit(Edit { span, text, reason })` | An insertion if the span is empty, a deletion if the text is, and otherwise a replacement. It makes nothing if the span already has that text. The reason is optional, and is a comment on the last change. |
| `:remark(Remark { span, words })` | A highlight with a comment. |
| `:reply(Reply { id, words })` | A comment after a pending mark and any comments that run on from it. |

Spans are in the old revised text, and may be in any order. Reasons and words are trimmed.

- A deletion or a replacement goes tightly round its text, inside any marks that the text is in, and
  never round an older mark or comment. If those cut the span, each stretch gets its own deletion,
  and any new text is an insertion at the span's end.
- That insertion stays inside every older mark that has the span's first and last characters, so
  rejecting a suggestion takes its corrections with it. If the span ends with the last revised
  character of the innermost such mark, the insertion goes just before that mark's closer.
- Any other insertion goes inside an older mark only if that has the characters on both sides of it.
  It comes after any deletions and comments at its place. Insertions at one place follow any edit
  that ends there, in the list's order.
- A highlight is never cut. It widens to take in the whole of any mark that has just one of its
  first and last characters, with that mark's signature and comments.
- If a new mark would part an older one from its signature or comments, they all move up over the
  spaces to join it. A comment about a passage stays about a passage.
- An older deletion keeps its author, or its lack of one, by a signature or a separator if need be.

The whole call fails with an `Objection`: `:broken_marks` if the document has problems,
`:invalid_name` if the author wouldn't be read as a name, or `:bad_request(index, flaw)`.

| Flaw | Meaning |
|-|-|
| `:span_does_not_fit` | The span goes past the revised text, or cuts a character in two. |
| `:empty_span` | A remark's span is empty. |
| `:overlaps(other)` | Two spans overlap, taking a highlight's as widened. They may touch, but an insertion can't be strictly inside another span. |
| `:not_pending` | A reply's mark is settled, dropped or unknown. |
| `:blank_words` | A reason or words are blank. |
| `:unpaired_comment_token` | They have a `{>>` or a `<<}` that isn't one of a pair. |

## Limits
**Text that looks like a mark**
- A forgotten closer can go unnoticed. Backticks are nothing special, and a mark may have several
  paragraphs. So if a mark is left open and text that looks like its closer comes later, directly
  inside it, as in the code `{i--}`, the two make a whole mark. Nothing is reported, and the text
  between them can be lost. That goes for a comment too.
- Code such as `{i++}` is otherwise a stray closer, so `parse` fails, and `annotate` refuses what
  `parse_lenient` returns. Even if settling removes that text, `annotate` refuses until you save.

**Comments and names**
- A comment at the very start of a mark's text, as in `{++{>>Check this<<}Sales rose.++}`, is
  attached to that mark. So it goes with either decision on that mark, whatever its dependencies
  say.
- A comment on the line after a change is about the passage, and outlives the change, so that a
  reviewer's words aren't lost. If that passage is deleted, the comment is about the text before it
  once you save.
- Text that's inserted between two comments about a passage becomes the later one's passage. So q is
  about "a" in `a{>>p<<} {>>q<<}`, and about the insertion in `a{>>p<<}{++b++}{>><<} {>>q<<}`.
- One unbroken word after the `@` is read as a name, even in `{>>@bob...<<}` or `{>>@李明请看<<}`.
- A name is kept as it's typed, so o'brien and o’brien are two authors.

**The marked text**
- It can differ in its separators from the source before anything is settled, and from the current
  text after everything is.
- With a save between, the order in which you settle marks can change its separators, and so whether
  a stray closer is still reported. Say that you accept both marks in `{==a {++x==}y++}==}`, and
  save after each. If the insertion goes first, you get `a x={>><<}=}y`, which parses. If the
  highlight does, you get `a x==}y`, which has a stray closer. The other views agree.

**Positions and spans**
- A deletion beside an insertion isn't a replacement, so the words of one don't map to the other's.
- Mapping gives none between documents that were parsed from different texts, as those on either
  side of a save usually were. Texts are told apart by their SHA-256.
- After a save, the old `:marked` is the new `:source`, but don't go through it on the way to
  another view. It has both sides of a pending replacement, so a selection that goes through it
  loses its replacement. In the example under "Saving", "quick" would come to an empty span.
- If the package writes a signature at the end of a replacement's side, a span takes it in only once
  it's saved. Take `{~~x~>{--a--}{++b++}{>>@ann<<}~~}`, reject the insertion, and accept the
  replacement. "x" then maps to `{--a--}` in the marked text, or to `{--a--}{>>@ann<<}` if you saved
  between the two decisions.
- `quote` panics if it's given a span that doesn't fit the source.

**Time**
- Parsing and making a version take linear time, and mapping a position or a span takes logarithmic
  time. Settling all of n marks takes O(n log n) time at worst, at once or one at a time in any
  order.
- `annotate` takes time that's linear in the text, and logarithmic for each request, so send many
  requests at once. On a text of 15 MB, 100,000 take about a second.
- `drops` and `is_independent_of` take a step for each of a mark's comments.

## What's proved
These rules hold for every text, whenever the calls return. proved.stet and reviewmarks.stet state
most of them. Those about mapping are also in version.stet, and finder.stet has the one about shared
signatures.

Each rule is about the marks, comments and signatures that the parser found. Finding the right ones
is only tested, so a parser that called every mark broken would still meet these rules.

**Unclosed marks**
- Every mark that's found is whole: the source has its opener, its closer and any arrow just where
  its spans say. Marks nest properly, and no two share a closer.
- Every opener outside a comment either begins such a mark or is reported. It's always reported if
  no closer of its kind comes anywhere after it. But a later look-alike can close it, and then text
  can be lost with no warning, as "Limits" explains.
- Every view has each byte that's outside the whole marks and the closed comments, whatever has been
  settled. An opener that's reported as unclosed is never inside one of those. All the text after
  the last closer is kept.
- `parse` fails exactly when `parse_lenient` lists a problem, and gives the same problems, or else
  the same document.

**Texts**
- The original is the source without its comments, and with only the old text of each mark. Settling
  never changes it.
- If you reject everything in a newly parsed text, at once or one mark at a time in any order, the
  current, revised and marked texts are that original. If you accept everything at once, they're
  what the revised text was.
- At any stage, each view has just the bytes that the table of views gives it, once each and in
  order.
- The marked text is the one exception to the last two rules. It may also have separators, and while
  a deletion that has an author is pending, added signatures. It has neither if the rest of it has
  no opener, closer or `~>`. Where they go, and whose names they have, is only tested.

**Authors**
- One step of parsing shares signatures. If a deletion has no author, that step gives it the author
  of an insertion that's directly after it. It changes nothing else, so a deletion that has its own
  signature keeps that author. Only that step is proved. That the parsed document has the right
  authors is tested.
- Settling never changes a mark's author. That authors survive a save or `annotate` is only tested.

**Settling**
- `dependencies` lists just the changes that a mark is inside, innermost first, with the decision
  that keeps it. It begins with `depends_on`.
- A decision on a mark drops just its comments and the marks that need the other decision on it. So
  rejecting an insertion drops every mark inside it.
- Two marks are independent exactly when neither is a comment on the other or among its
  dependencies. Two such marks that are pending can be settled in either order, and leave identical
  documents. With a save between the two, that's only tested.
- `settle` succeeds exactly when the mark is pending, and changes the status of no other mark but
  those that it drops. A refusal changes nothing. `settle_all` settles each pending mark that it
  doesn't drop, and drops only what those decisions drop.

**Positions**
- If two versions of one source both have a byte of it, a position that leans toward it maps to the
  same side of the same byte, whatever has been settled in each. A span maps likewise if both
  versions have its first and last bytes.
- Say that one version has only the old text of a replacement, and another only the new. If you
  select all that one of them has of it, and that isn't empty, the mapped span has all that the
  other has.
- If both have something of it, a position just before what one has, leaning right, maps to just
  before what the other has. One just after, leaning left, maps to just after.
- An empty span maps to an empty one, where a position that leans left goes.
- Mapping gives none exactly when an offset is outside the text or inside a character, or the two
  sources have different SHA-256 hashes. That different texts have different hashes is assumed.

**Making marks**
- `annotate` fails if the document has problems, or a reply's mark isn't pending. If it succeeds,
  there's a list of ids for each request, and every mark in the new document is pending. The rest is
  only tested, including that it makes your edits and leaves the other text and marks unharmed.

Parsing, making a version and listing a mark's dependencies never loop forever.

## What's only tested
- tests/reader.tests compares the parser with a slow reader, on whole and broken texts. It checks
  that a well-formed mark is found, ends at the first closer that's its own, and isn't reported as
  broken. It also checks stray closers, replacements with several arrows, and the line and column of
  a problem.
- The same file checks a comment's words, author and subject, and which comments are signatures. It
  checks that signing a mark, or commenting on it, changes no other comment's passage.
  tests/languages.tests tries names and replies in other scripts.
- tests/hostile.tests checks that the marked text has separators and signatures wherever it needs
  them. That text has to mean the same when it's parsed again, with the same authors, even if it's
  made of scraps of marks.
- tests/saving.tests checks that a selection which crosses a save maps as it would have without one.
  It tries every span of random texts.
- tests/signing.tests checks, on random texts, that changing who signed a mark leaves the original,
  current and revised texts as they were.
- tests/harmless.tests checks that making marks gives the right revised and original texts, and that
  neither making nor settling them harms an older mark. It also checks that a position carries over,
  and that rejecting an older change leaves nothing of an edit inside it.
- tests/placing.tests uses a slow model to check where new marks go, their ids, and which spans
  overlap. tests/annotating.tests tries the other refusals.
- tests/mapping.tests tries every position and span of small texts. It checks where a position goes
  if the target lacks its text, and that a span which begins or ends in such text takes in no more
  than it should. tests/hostile.tests checks that mapped positions keep their order, and never fall
  inside a character.
- tests/model.tests compares settling, the views and mapping with a model that rewrites a tree.
- It isn't proved that no text makes the package panic, or take quadratic time to parse, show,
  settle or annotate. The package checks at run time that its indexes are in range, and that its
  spans cut no character in two. test/large.stet tries a text of 15 MB, and several that nest
  200,000 deep. It settles them in five orders, and sends 100,000 requests at once.
- test/importer.sh runs the examples above from another project, and checks that `stet prove` passes
  there.
