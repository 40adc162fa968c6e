// Reports the tokens that don't make up a whole mark.

import ./pieces { Fault, Piece }
import ./span { Span }

// The span is the token's place in the source. Lines and columns start at 1, and a column counts
// Unicode code points.
pub data Problem { fault: Fault, span: Span, line: Int, column: Int }

Problem is Shown {
  fn text(self) -> Text {
    reason = match @fault {
      :unclosed(kind) => "this {kind.opener} isn't closed by a {kind.closer}"
      :stray_closer(kind) => "this {kind.closer} isn't directly inside a {kind.opener}"
      :missing_arrow => "this replacement has no ~>"
      :several_arrows => "this replacement has more than one ~>"
    }

    "line {@line}, column {@column}: {reason}"
  }
}

// Returns the problems in the order of their positions.
pub fn find(source: Str, pieces: [Piece]) -> List<Problem> {
  claim are_problems_of(result, pieces)

  var problems = List<Problem>(), line = 1, column = 1, counted_to: Size = 0
  for piece in pieces {
    :faulty(_, fault) = piece.role else continue
    for c in source[counted_to..piece.span.start].chars {
      if c == '\n' {
        line += 1
        column = 1
      } else {
        column += 1
      }
    }

    counted_to = piece.span.start
    problems.push(Problem { fault, span: piece.span, line, column })
  }

  problems
}

// Whether each faulty piece is reported, and nothing else is.
pub spec fn are_problems_of(problems: [Problem], pieces: [Piece]) -> Bool {
  (every piece in pieces {
    if piece.role is :faulty(_, _) {
      any problem in problems { problem.is_about(piece) }
    }
  })
    and every problem in problems {
      any piece in pieces { problem.is_about(piece) }
    }
}

spec fn Problem.is_about(self, piece: Piece) -> Bool {
  piece.role is :faulty(_, fault) and fault == @fault and piece.span == @span
}
