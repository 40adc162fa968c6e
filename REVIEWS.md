# Reviews
The owner has decided all of the points below. These were changed, and README.md and NOTES.md have
the rules: a passage runs on over signatures, a selection has a way across a save, a name may have
`'`, a correction stays inside its suggestion, and the ends of a replacement's sides map to each
other. The rest stay as they were built.

## 2027-01-08, at 45e9467
No bug was found.

### What was tried
All of it went through a caller in another project, which isn't committed.
- The marks and authors in the ticket's seven cases, and some 30 odd texts: CR line ends, a byte
  order mark, combining accents, empty and broken marks, things that resemble names, and ids and
  offsets far out of range.
- 600,000 random texts, nested three deep, with shared signatures, scraps of punctuation and some
  broken marks. Each went through up to four rounds of settling and then saving or `annotate`. The
  texts came out right, older marks kept their authors, comments and dependencies, and replies went
  to the right marks.
- 18 shapes of large text, such as deep nests, long threads, runs of pairs and unclosed comments,
  at 100,000 and 400,000 repeats, with up to as many requests. Time grew in step with size, nothing
  panicked, and no call took over 4 s.

Mapping was read, but only tried on a few cases.

### For the owner to decide
Each of these follows README.md or NOTES.md, but could hurt a user. The worst is first.

1. **A forgotten closer can still cost text, with no warning.** Take `Keep {--this.`, then some
   paragraphs, then the code `for(;;){i--}`. No problem is reported, and the revised text is just
   "Keep " and what follows the code. A `{>>` that's left open does the same with a later `<<}`, and
   that text is missing from the original too. SPEC.md and rule 4 say that this never happens, and
   README.md gives it as an exception. Should a mark that spans paragraphs be reported?
2. **Making marks can change what an older comment is about.** In `The sky is gren.{>>cite this<<}`,
   the comment's passage is the sentence. Once `annotate` corrects "gren", it's just ".", since a
   signature ends a passage. In `a{>>p<<} {>>q<<}`, if one call replies to p and inserts "NEW" at 1,
   then q and the reply are about `{++NEW++}`, while p is still about "a". Should a passage run on
   over signatures, and a reply keep its comment's passage?
3. **A selection loses its replacement across a save.** In `The {~~quick~>sly~~} fox`, "quick" maps
   from the current text to "sly" in the revised. By README.md's way of crossing a save, through
   `:marked` and the new `:source`, it maps to an empty span, though rule 7 leads a user to expect
   "sly". Should a whole side in the marked text map to the other side?
4. **A comment can come to be about the wrong sentence.** Take the lines `First.`, `{--Second.--}`
   and `{>>Is this true?<<}`. After accepting the deletion, saving and parsing, the comment is about
   "First.", and nothing shows that its passage has gone. Should the caller be told?
5. **A short note can be taken for a signature, and a signature for a note.** In
   `{--a--}{++b++}{>>@李明请看<<}` ("Li Ming, please look"), no comment is listed, and both marks are
   by "李明请看". In `{++c++}{>>@todo<<}{>>@ann<<}`, the author is "todo". But `{>>@o'brien<<}`, with
   the keyboard's apostrophe, signs nothing, though `{>>@O’Brien<<}` does. Settling by author misses
   all of these marks. Should `'` be allowed in a name?

## 2027-01-08, at 3a143ce
No bug was found. This review looked where the one above didn't, and its five points still stand.

### What was tried
All of it went through callers in another project, which isn't committed.
- Mapping, against a model of the rules in README.md and NOTES.md that knows where each byte came
  from. Some 145,000 nested texts were each settled in two ways, and every position and span was
  mapped between six random pairs of views. All of the answers agreed.
- 240,000 texts made with scraps of marks, most of them broken. Each problem had the right line and
  column. In 150,000, two independent marks were settled in both orders with a save after each. The
  texts and marks agreed, apart from point 4 below, and unclosed marks were still reported.
- 210,000 calls to `annotate`, some of which inserted the document into itself or tried to forge a
  signature. Positions carried over correctly in README.md's way. Reversing the list never changed
  whether it was refused, and each pair that was said to overlap was also refused by itself.
- Every Unicode character as a name, an edit's text, a reason, and the gap before a comment.
- Two million mappings on each of ten large texts, of up to 10 MB, which took about 2 s at most.
  `is_independent_of` takes a step for each of a mark's comments, so comparing a mark with all of
  its 400,000 comments took 12 s. No real thread is that long.

### For the owner to decide
Each of these follows README.md or NOTES.md, but could hurt a user. The worst is first.

1. **A correction can outlive the suggestion that it corrects.** In `Go.{++ See {==teh==} cat++}`,
   have `annotate` change "teh cat" to "the dog". The highlight cuts the edit, so the new words go
   after the older insertion. Reject that insertion, and the revised text is "Go.the dog". Without
   the highlight it's "Go.". Should the new text stay inside a mark that has the edit's whole span?
2. **Keeping a text can lose the comment on it.** Rejecting the deletion in
   `{--{>>Legal needs this<<}Old.--}` drops the comment, while it's kept if it comes after "Old.".
   Likewise, `dependencies` says that the comment in `{++{>>Check this<<}Sales rose.++}` needs the
   insertion to be accepted, but accepting drops it too. Should a comment that has words, at the
   start of a mark's text, stay with that text?
3. **The start of a replacement maps to the end of the old words.** In `The {~~quick~>sly~~} fox`,
   `map_position` takes the start of "sly" in the revised text to byte 9 of the original, which is
   after "quick". The other way, the start of "quick" does go to the start of "sly". So a cursor
   moves past the word when the view is switched. Should the start of one side map to the other's?
4. **With a save between, the order can decide whether a text parses.** Parse
   `{==a {++x==}y++}==}` leniently, and accept both marks, saving after each. If the insertion goes
   first, the marked text is `a x={>><<}=}y`, which parses. If the highlight does, it's `a x==}y`,
   which has a stray closer. The other views agree, but rule 2 leads a user to expect no difference.
   Should the rule say that separators may differ?
5. **Ordinary code stops `annotate`.** `for(;;){i++} teh` has no mark, but `{i++}` is a stray closer,
   so a spelling checker's whole call is refused. And once the deletion in `a {--b ++} c--} d` is
   accepted, it's still refused for the closer that has gone, until the text is saved and parsed
   again. Should stray closers be allowed, or a call be added that escapes a plain text?
