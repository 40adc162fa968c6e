// What's true of the pieces while a text is being cut.

part of pieces

// Whether the open marks are the unclosed openers, in order, and their tokens are still waiting to
// become markup.
spec fn are_waiting(pieces: [Piece], open: [OpenMark]) -> Bool {
  (every mark in open { mark.is_waiting_in(pieces) })
    and (every depth, mark in open {
      every outer in 0..depth { (open[outer].arrow else open[outer].opener) < mark.opener }
    })
    and (every at, piece in pieces {
      if piece.role is :faulty(_, :unclosed(_)) {
        any mark in open { mark.opener == at }
      }
    })
    and every piece in pieces {
      if piece.role is :markup(_) {
        every mark in open {
          not piece.whole.opener <= mark.opener <= piece.whole.closer
            and (mark.arrow is not some(arrow)
              or not piece.whole.opener <= arrow <= piece.whole.closer)
        }
      }
    }
}

spec fn OpenMark.is_waiting_in(self, pieces: [Piece]) -> Bool {
  @opener < pieces.size
    and pieces[@opener].role == :faulty(:opener(@kind), :unclosed(@kind))
    and (@arrow is not none or not @has_more_arrows)
    and (@arrow is not some(arrow)
      or (@opener < arrow < pieces.size
        and @kind == :replacement
        and pieces[arrow].role == :unused(:arrow)))
}

// Whether this is a piece as `piece_at` makes it.
spec fn Piece.is_unpaired(self, innermost: Kind?) -> Bool {
  @owner is none and match @role {
    :markup(_) => false
    :faulty(token, :unclosed(kind)) => token == :opener(kind)
    :faulty(token, fault) => token is :closer(_) and fault is :stray_closer(_)
    :unused(:closer(kind)) => innermost == kind
    :unused(token) => token is :arrow and innermost == :replacement
    :text | :comment | :separator => true
  }
}

// Whether pairing has left a piece the same token.
spec fn Piece.is_paired_from(self, earlier: Piece) -> Bool {
  @span == earlier.span
    and @owner == earlier.owner
    and (@role == earlier.role or match @role {
      :markup(:opener(kind)) => earlier.role == :faulty(:opener(kind), :unclosed(kind))
      :markup(token) => earlier.role == :unused(token)
      :faulty(:opener(:replacement), :missing_arrow | :several_arrows) =>
        earlier.role == :faulty(:opener(:replacement), :unclosed(:replacement))
      else => false
    })
}
