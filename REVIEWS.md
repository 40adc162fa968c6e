# Reviews

## 2027-01-08, at 45e9467
No bug was found.

### What was tried
All of it went through a caller in another project, which isn't committed.
- The marks and authors in the ticket's seven cases, and some 30 odd texts: CR line ends, a byte
  order mark, combining accents, empty and broken marks, things that resemble names, and ids and
  offsets far out of range.
- 600,000 random texts, nested three deep, with shared signatures, scraps of punctuation and some
  broken marks. Each went through up to four rounds of settling and then saving or `annotate`. The
  texts came out right, older marks kept their authors, comments and dependencies, and replies went
  to the right marks.
- 18 shapes of large text, such as deep nests, long threads, runs of pairs and unclosed comments,
  at 100,000 and 400,000 repeats, with up to as many requests. Time grew in step with size, nothing
  panicked, and no call took over 4 s.

Mapping was read, but only tried on a few cases.

### For the owner to decide
Each of these follows README.md or NOTES.md, but could hurt a user. The worst is first.

1. **A forgotten closer can still cost text, with no warning.** Take `Keep {--this.`, then some
   paragraphs, then the code `for(;;){i--}`. No problem is reported, and the revised text is just
   "Keep " and what follows the code. A `{>>` that's left open does the same with a later `<<}`, and
   that text is missing from the original too. SPEC.md and rule 4 say that this never happens, and
   README.md gives it as an exception. Should a mark that spans paragraphs be reported?
2. **Making marks can change what an older comment is about.** In `The sky is gren.{>>cite this<<}`,
   the comment's passage is the sentence. Once `annotate` corrects "gren", it's just ".", since a
   signature ends a passage. In `a{>>p<<} {>>q<<}`, if one call replies to p and inserts "NEW" at 1,
   then q and the reply are about `{++NEW++}`, while p is still about "a". Should a passage run on
   over signatures, and a reply keep its comment's passage?
3. **A selection loses its replacement across a save.** In `The {~~quick~>sly~~} fox`, "quick" maps
   from the current text to "sly" in the revised. By README.md's way of crossing a save, through
   `:marked` and the new `:source`, it maps to an empty span, though rule 7 leads a user to expect
   "sly". Should a whole side in the marked text map to the other side?
4. **A comment can come to be about the wrong sentence.** Take the lines `First.`, `{--Second.--}`
   and `{>>Is this true?<<}`. After accepting the deletion, saving and parsing, the comment is about
   "First.", and nothing shows that its passage has gone. Should the caller be told?
5. **A short note can be taken for a signature, and a signature for a note.** In
   `{--a--}{++b++}{>>@李明请看<<}` ("Li Ming, please look"), no comment is listed, and both marks are
   by "李明请看". In `{++c++}{>>@todo<<}{>>@ann<<}`, the author is "todo". But `{>>@o'brien<<}`, with
   the keyboard's apostrophe, signs nothing, though `{>>@O’Brien<<}` does. Settling by author misses
   all of these marks. Should `'` be allowed in a name?
