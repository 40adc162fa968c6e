// What's true of the pieces while a text is being cut.

part of pieces

// Whether the open marks are in order, and their tokens are still waiting to become markup.
spec fn are_waiting(pieces: [Piece], open: [OpenMark]) -> Bool {
  every depth, mark in open {
    mark.opener < pieces.size
      and pieces[mark.opener].role == :faulty(:opener(mark.kind), :unclosed(mark.kind))
      and (mark.arrow is not some(arrow)
        or (mark.opener < arrow < pieces.size
          and mark.kind == :replacement
          and pieces[arrow].role == :unused(:arrow)))
      and (mark.arrow is not none or not mark.has_more_arrows)
      and every outer in 0..depth { (open[outer].arrow else open[outer].opener) < mark.opener }
  }
}

// Whether this is a piece as `piece_at` makes it.
spec fn Piece.is_unpaired(self, innermost: Kind?) -> Bool {
  @owner is none and match @role {
    :markup(_) => false
    :faulty(token, :unclosed(kind)) => token == :opener(kind)
    :faulty(token, fault) => token is :closer(_) and fault is :stray_closer(_)
    :unused(:closer(kind)) => innermost == kind
    :unused(token) => token is :arrow and innermost == :replacement
    :text | :comment | :separator => true
  }
}

// Whether pairing has left a piece the same token.
spec fn Piece.is_paired_from(self, earlier: Piece) -> Bool {
  @span == earlier.span
    and @owner == earlier.owner
    and (@role == earlier.role or match @role {
      :markup(:opener(kind)) => earlier.role == :faulty(:opener(kind), :unclosed(kind))
      :markup(token) => earlier.role == :unused(token)
      :faulty(:opener(:replacement), :missing_arrow | :several_arrows) =>
        earlier.role == :faulty(:opener(:replacement), :unclosed(:replacement))
      else => false
    })
}
