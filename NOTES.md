# Notes

## Rules that must always hold
1. If I reject everything, I get the original text back, byte for byte.
2. The order in which I settle independent suggestions makes no difference to the result, apart from
   the marked text's separators if I save in between.
3. Rejecting an insertion drops the suggestions inside it, and settling one suggestion never touches
   another that doesn't depend on it.
4. A mark that someone forgot to close is reported, and costs me no text in any version.
5. If I save the remaining marked text and read it again, I find the same suggestions, authors and
   comments. Settling never creates a mark that nobody typed.
6. A position in text that two versions share maps to the same character in both.
7. If I select the whole of some replaced words, I get the whole of their replacement.
8. I never get a position by mapping between documents that were parsed from different texts.
9. When I make marks, the new revised text is the old one with exactly my edits made, whatever
   punctuation they have, and the new original is the old current text.
10. Making marks, and then settling those either way, never loses an older pending mark, or changes
    its author, its words, or which marks it's attached to or depends on.
11. A deletion that has its own signature keeps that author, whoever signed the insertion after it.
12. Who signed a mark makes no difference to the original, current or revised text.
13. If I reject an older insertion, nothing is left of an edit to words that were all inside it.
14. Signing a mark, or commenting on it, never changes which text another comment is about.
15. A selection that crosses a save in README.md's way maps as it would have without the save. The
    one exception is a signature that was written at the end of a replacement's side, which a span
    takes in only once it's saved.

## Other rules that a user would notice
These add to the rules in SPEC.md and README.md.

### Reading marks
- A closer only closes the innermost open mark. Anywhere else it's text, and is reported.
- `{--}` and its like are read as an opener, so that they can't close a deletion that was left open.
- `~>` is plain text, and isn't reported, unless it's directly inside a replacement.
- A comment may contain `{>>` and `<<}` in pairs.

### Comments and authors
- Spaces and whitespace are Unicode's, so they include the no-break and the ideographic space.
- A comment or a signature is attached to a mark only if nothing but spaces, tabs and other comments
  lies between them.
- When a passage's line is looked for, a mark's tokens, signature and comments don't count as text,
  and a line break inside those doesn't start a line. The passage includes the tokens on its line,
  but never begins or ends with whitespace, a signature or a comment. At the top of a text it's
  empty.
- A name's characters are letters, accents and digits in any script, `_ - . + @ ' ’ · ・` and the
  zero-width joiner and non-joiner. `{>>@bob look<<}` has no colon, so it's a comment with no
  author.
- A reply such as `{>>@bob: no<<}` doesn't make Bob a change's author, and a mark doesn't inherit
  the author of the one around it. Only the first name by itself signs a mark, and later ones are
  comments with no words. A signature has no id.

### The marked text
- It has a separator only where one is needed: after the first character of a token that it splits,
  directly before a comment about a passage that would otherwise be attached to a mark, or between a
  deletion that has no author and a signed insertion. A stray closer is split if settling would let
  it close a mark, and it's then no longer reported when that text is parsed.
- A signature that's written for a deletion is spelled `{>>@name<<}`, and comes directly after its
  closer. It's written even if another insertion by that author comes next.

### Mapping
- A span maps to what the other version has between the span's first and last characters, going by
  their places in the source, and to any replacement that it gains. If that's nothing, it keeps its
  place, so a part of a replacement's old text maps to just before the new, and a part of the new to
  just after the old.
- A version that shows a replacement's tokens has both of its sides, even if one is empty.
- What the marked text has of a side includes the pending marks and comments in it, but not a
  separator just before or after it, or a written signature at its end that hasn't been saved.
- A position in a separator or a written signature of the marked text goes with the character that
  it leans toward, even if that's at an end of a replacement's side.

### Making marks
- An edit that changes nothing is still checked, so its span can overlap another, and its reason can
  be refused.
- A refusal names the first request in the list that's wrong by itself. If there's none, it names
  the later in the list of two that overlap, along with the other.
- An insertion comes before an edit or a highlight that begins at its place, and after a highlight
  that ends there. It also comes after older marks there that have no revised text, unless it's the
  new text of a cut edit, and would have to leave an older mark to do so.
- A comment that moves up to its mark doesn't cut an edit's span. Deleting " b" from
  `{++a++} {>>why<<}b` makes one deletion.
- A highlight that widens over a mark doesn't take in the spaces before that mark's comments. The
  comments move up, and the spaces can have an edit of their own.
- The comments that run on from a mark are those that follow it in the old marked text, with only
  spaces and tabs between. Replies that go to one place are in the list's order.
- A reply to a comment is about whatever that comment is about: the same mark, or a passage.
