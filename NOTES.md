# Notes

## Open questions about the spec
- **How is an author written?** The spec doesn't say, and CriticMarkup, whose marks these are, has no
  standard way. Here it's inside a comment, where other tools pass over it: `{>>@ann<<}` signs a
  mark, and `{>>@ann: why?<<}` is Ann's comment.
- **Does "the original" include what has been accepted?** Here it doesn't, and never changes. The
  text with only the accepted changes is a further version, called `current`.
- **What happens to a comment when its change is settled?** Here it's dropped, as the question that
  it discusses is closed.

## Rules that must always hold
1. If I reject everything, I get the original text back, byte for byte.
2. The order in which I settle independent suggestions makes no difference to the result.
3. Rejecting an insertion drops the suggestions inside it, and settling one suggestion never touches
   another that doesn't depend on it.
4. A mark that someone forgot to close is reported, and costs me no text in any version.
5. If I save the remaining marked text and read it again, I find the same suggestions, authors and
   comments. Settling never creates a mark that nobody typed.
6. A position in text that two versions share maps to the same character in both.
