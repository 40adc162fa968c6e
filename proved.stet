// Laws about the package's calls. They cover unclosed marks, the original, dependencies and
// positions, in that order, which are only some of the rules in NOTES.md. README.md says what's
// proved of the others, and what's only tested. This file is only here for its proofs, and users
// can't import it.

import sha256 { sha256 }
import ./reviewmarks {
  Decision, Dependency, Document, Kind, Lean, Mark, Problem, Span, Version, View, parse_lenient,
}
import ./selection { chosen_run_is_added, selected }
import ./tokens { Token, has_no_token }

// Outside comments, an opener either begins a whole mark or is reported.
pub proof fn no_opener_is_overlooked(document: Document, kind: Kind, at: Size) {
  require Token.opener(kind).is_at(document.source.bytes, at), not document.is_in_comment(at)
  claim (any mark in document.marks() {
    mark.span.start == at and mark.kind() == kind and mark.is_whole_in(document.source.bytes)
  }) or any problem in document.problems { reports_opener(problem, kind, at) }

  document.has_piece_at(at)
}

// The same from the writer's side, who knows only that they never typed the closer.
pub proof fn an_opener_with_no_closer_is_reported(document: Document, kind: Kind, at: Size) {
  require Token.opener(kind).is_at(document.source.bytes, at), not document.is_in_comment(at)
  require every later in at + 3..document.source.size {
    not Token.closer(kind).is_at(document.source.bytes, later)
  }

  claim any problem in document.problems { reports_opener(problem, kind, at) }

  no_opener_is_overlooked(document, kind, at)
}

// An unclosed mark can't pass for a whole one by using another mark's closer.
pub proof fn no_two_marks_share_a_closer(document: Document, a: Size, b: Size) {
  require a < b < document.marks().size
  claim document.marks()[a].span.end != document.marks()[b].span.end
}

// Whatever has been decided, every view has each byte that's outside the closed comments and the
// whole marks.
pub proof fn only_whole_marks_lose_text(document: Document, view: View, at: Size) {
  require at < document.source.size, not document.is_in_comment(at)
  require every mark in document.marks() {
    not (mark.is_whole_in(document.source.bytes) and mark.span.has(at))
  }

  claim if document.version(view) returns version {
    any position in 0..version.text.size {
      version.copies(position, at) and version.text.bytes[position] == document.source.bytes[at]
    }
  }

  prove document.shown_bytes(view)[at]
}

// So an unclosed opener is in every view, and so is all the text after it, but for the comments and
// the whole marks that begin there.
pub proof fn an_unclosed_opener_is_in_no_mark(document: Document, problem: Problem) {
  require document.problems.has(problem), problem.fault is :unclosed(_)
  claim every mark in document.marks() { not mark.span.overlaps(problem.span) }
  claim every at in problem.span.start..problem.span.end { not document.is_in_comment(at) }

  document.has_ordered_pieces()
}

// The same from the writer's side. Whatever is left open, all that follows the last closer is the
// end of every view.
pub proof fn no_text_is_lost_after_the_last_closer(document: Document, view: View, start: Size) {
  spec source = document.source.bytes

  require start <= source.size,
    every at in start - 2..source.size {
      every kind: Kind { not Token.closer(kind).is_at(source, at) }
    }

  claim if document.version(view) returns version {
    text = if view == :marked { version.copied_text() } else { version.text.bytes }
    text.size >= source.size - start
      and text[text.size - (source.size - start)..] == source[start..]
  }

  prove every mark in document.marks() { mark.span.end <= start }
  prove every at in start..source.size { not document.is_in_comment(at) }
  prove every at in start..source.size { document.shown_bytes(view)[at] }
  chosen_run_is_added(source, document.shown_bytes(view), start)
}

spec fn reports_opener(problem: Problem, kind: Kind, at: Int) -> Bool {
  problem.span.start == at and match problem.fault {
    :unclosed(unclosed) => unclosed == kind
    :missing_arrow | :several_arrows => kind == :replacement
    :stray_closer(_) => false
  }
}

// The text as it was before the review: the source without its comments, and with only the old text
// of each mark. This is worked out from the marks alone, and shares nothing with the views' code.
spec fn original_of(document: Document) -> [u8] {
  selected(document.source.bytes, original_bytes(document))
}

spec fn original_bytes(document: Document) -> [Bool] {
  range_list(0, document.source.size).map(
    at => not document.is_in_comment(at) and every mark in document.marks() {
      not mark.span.has(at) or match mark.body {
        :deletion(text) | :highlight(text) | :replacement(text, _) => text.has(at)
        :insertion(_) | :comment(_, _) => false
      }
    }
  )
}

// Whether a version has just a text. The marked one may have separators too, but only if the text
// has something that could be read as a token.
spec fn has_text(version: Version, view: View, text: [u8]) -> Bool {
  version.text.bytes == text
    or (view == :marked
      and not has_no_token(text)
      and version.adds_only_separators()
      and version.copied_text() == text)
}

pub fn the_original_has_just_the_old_text(document: Document) -> Text {
  claim result.bytes == original_of(document)

  prove document.shown_bytes(:original) == original_bytes(document)
  document.text(:original)
}

pub fn rejecting_everything_gives_the_original(source: Str, view: View) -> Version {
  require view != :source
  claim has_text(result, view, original_of(parse_lenient(source)))

  var document = parse_lenient(source)
  spec before = document
  document.settle_all(:reject)
  prove document.shown_bytes(view) == original_bytes(before)
  document.version(view)
}

// The ids may be in any order. One that's repeated, unknown or already dropped is refused.
pub fn rejecting_one_at_a_time_gives_the_original(source: Str, ids: [Int], view: View) -> Version {
  require view != :source
  claim if every id, _ in parse_lenient(source).marks() { ids.has(id) } {
    has_text(result, view, original_of(parse_lenient(source)))
  }

  var document = parse_lenient(source)
  spec before = document
  for done, id in ids {
    invariant every other, _ in document.marks() {
      document.status(other) != :settled(:accept)
        and not (document.status(other) == :pending and ids[..done].has(other))
    }

    document.settle(id, :reject) catch _ {}
  }

  prove if every id, _ in before.marks() { ids.has(id) } {
    document.shown_bytes(view) == original_bytes(before)
  }

  document.version(view)
}

pub fn accepting_everything_gives_the_revised_text(source: Str, view: View) -> (Text, Version) {
  require view is :marked | :current | :revised
  claim has_text(result.1, view, result.0.bytes)

  var document = parse_lenient(source)
  revised = document.text(:revised)
  spec before = document
  document.settle_all(:accept)
  proof dropped_marks_are_not_missed(before, document, view)
  (revised, document.version(view))
}

proof fn dropped_marks_are_not_missed(before: Document, after: Document, view: View) {
  spec marks = before.marks()

  require view is :marked | :current | :revised, after.is_same_parse(before)
  require every id, _ in marks { before.status(id) == :pending }
  require every id, mark in marks {
    after.status(id) == :settled(:accept)
      or (after.status(id) == :dropped and any other, outer in marks {
        after.status(other) == :settled(:accept) and outer.drops(:accept, mark)
      })
  }

  claim after.shown_bytes(view) == before.shown_bytes(:revised)

  prove every outer in marks {
    every mark in marks {
      if outer.drops(:accept, mark) and mark.kind() != :comment {
        every at in mark.span.start..mark.span.end { outer.removes(:accept, at) }
      }
    }
  }

  prove every at in 0..before.source.size {
    after.shown_bytes(view)[at] == before.shown_bytes(:revised)[at]
  }
}

pub fn settling_keeps_the_original(edit document: Document, id: Int, decision: Decision) -> Bool {
  claim if succeeds { result }

  original = document.text(:original)
  document.settle(id, decision)
  document.text(:original) == original
}

// Whether a mark is a comment on another, or has it among its dependencies and needs it not to get
// a decision.
spec fn is_lost_by(mark: Mark, chain: [Dependency], other: Int, decision: Decision) -> Bool {
  mark.is_comment_on(other) or any link in chain { link.change == other and link.needs != decision }
}

pub proof fn a_mark_drops_just_what_depends_on_it(
  document: Document,
  a: Size,
  decision: Decision,
  b: Size,
) {
  spec marks = document.marks()

  require a < marks.size, b < marks.size

  claim if document.dependencies(b) returns some(chain) {
    marks[a].drops(decision, marks[b]) == is_lost_by(marks[b], chain, a, decision)
  }
}

pub proof fn marks_are_independent_unless_one_depends_on_the_other(
  document: Document,
  a: Size,
  b: Size,
) {
  spec marks = document.marks()

  require a < marks.size, b < marks.size

  claim if document.dependencies(a) returns some(around_a)
      and document.dependencies(b) returns some(around_b) {
    marks[a].is_independent_of(marks[b])
      == (a != b
        and not marks[a].is_comment_on(b)
        and not marks[b].is_comment_on(a)
        and (every link in around_a { link.change != b })
        and every link in around_b { link.change != a })
  }
}

// The same from the reader's side, who sees one suggestion end before another begins.
pub proof fn separate_suggestions_are_independent(document: Document, a: Size, b: Size) {
  spec marks = document.marks()

  require a < marks.size, b < marks.size, marks[a].span.end <= marks[b].span.start
  require not marks[b].is_comment_on(a)

  claim marks[a].is_independent_of(marks[b])
}

pub fn order_makes_no_difference(
  document: Document,
  a: Int,
  for_a: Decision,
  b: Int,
  for_b: Decision,
) -> ProofOnly<Bool> {
  require document.status(a) == :pending and document.status(b) == :pending
  require document.marks()[a].is_independent_of(document.marks()[b])
  claim succeeds and result

  var one_way = copy document, other_way = copy document
  one_way.settle(a, for_a)
  one_way.settle(b, for_b)
  other_way.settle(b, for_b)
  other_way.settle(a, for_a)
  proof_only(identical(one_way, other_way))
}

pub fn reject_insertion(edit document: Document, id: Int) {
  require document.status(id) == :pending
  claim succeeds
  claim if document.marks()[id].body is :insertion(added) {
    every other, mark in document.marks() {
      if added.start <= mark.span.start < added.end { document.status(other) == :dropped }
    }
  }

  document.settle(id, :reject)
}

// Here and in the next law, the two documents were parsed from one text, and may have been settled
// in any way.
pub proof fn versions_share_what_both_views_show(
  earlier: Document,
  from_view: View,
  later: Document,
  to_view: View,
  origin: Size,
) {
  require later.source == earlier.source, origin < earlier.source.size
  require earlier.shown_bytes(from_view)[origin], later.shown_bytes(to_view)[origin]
  claim if earlier.version(from_view) returns from and later.version(to_view) returns target {
    any here in 0..from.text.size {
      any there in 0..target.text.size {
        from.copies(here, origin) and from.shares(here, target, there)
      }
    }
  }
}

// A position on either side of a shared byte maps to that side of it, unless it's inside a
// character.
pub proof fn a_shared_byte_maps_to_itself(
  earlier: Document,
  from_view: View,
  here: Size,
  later: Document,
  to_view: View,
  there: Size,
) {
  require later.source == earlier.source
  claim if earlier.version(from_view) returns from
      and later.version(to_view) returns target
      and from.shares(here, target, there) {
    from.text.bytes[here] == target.text.bytes[there]
      and (not from.text.is_boundary(here) or from.map_position(here, target, :right) == there)
      and (not from.text.is_boundary(here + 1)
        or from.map_position(here + 1, target, :left) == there + 1)
  }
}

// Whether one view has only the `own` side of a replacement, and another only the `other`. Either
// may be the old side.
spec fn are_opposite_sides(
  first: Document,
  from_view: View,
  own: Span,
  second: Document,
  to_view: View,
  other: Span,
  id: Size,
) -> Bool {
  body = first.marks().get(id)?.body
  for_from = first.decision_in(from_view, id)
  for_target = second.decision_in(to_view, id)
  second.is_same_parse(first)
    and ((body == :replacement(own, other) and for_from == :reject and for_target == :accept)
      or (body == :replacement(other, own) and for_from == :accept and for_target == :reject))
}

// A span with all of one side of a replacement maps to one with all of the other.
pub proof fn replaced_words_map_to_their_replacement(
  first: Document,
  from_view: View,
  span: Span,
  second: Document,
  to_view: View,
  id: Size,
  own: Span,
  other: Span,
) {
  require are_opposite_sides(first, from_view, own, second, to_view, other, id)
  require any origin in own.start..own.end { first.shown_bytes(from_view)[origin] }

  claim if first.version(from_view) returns from
      and second.version(to_view) returns target
      and span.fits(from.text)
      and from.selects(span, own) {
    from.map_span(span, target) is some(mapped) and target.selects(mapped, other)
  }

  spec whole = first.marks()[id].span
  prove every at in whole.start..whole.end { own.has(at) or not first.shown_bytes(from_view)[at] }
  prove if first.version(from_view) returns from {
    from.has_just(own, whole) and (from.selects(span, whole) or not from.selects(span, own))
  }

  prove if second.version(to_view) returns target {
    (every origin in other.start..other.end { not target.has_byte(origin) })
      or any choice in target.chosen() { choice.replacement == whole and choice.discarded == own }
  }
}

// A position at the start of one side, leaning right, maps to the start of the other, and one at
// its end, leaning left, to the end.
pub proof fn a_cursor_does_not_jump_over_replaced_words(
  first: Document,
  from_view: View,
  here: Size,
  lean: Lean,
  second: Document,
  to_view: View,
  there: Size,
  id: Size,
  own: Span,
  other: Span,
) {
  require are_opposite_sides(first, from_view, own, second, to_view, other, id)

  claim if first.version(from_view) returns from
      and second.version(to_view) returns target
      and Span.empty_at(here).fits(from.text)
      and from.is_edge_of(here, lean, own)
      and target.is_edge_of(there, lean, other) {
    from.map_position(here, target, lean) == there
  }

  spec whole = first.marks()[id].span
  prove every at in whole.start..whole.end { own.has(at) or not first.shown_bytes(from_view)[at] }
  prove every at in whole.start..whole.end { other.has(at) or not second.shown_bytes(to_view)[at] }
  prove if first.version(from_view) returns from and from.is_edge_of(here, lean, own) {
    from.has_just(own, whole) and from.is_edge_of(here, lean, whole)
  }

  prove if second.version(to_view) returns target and target.is_edge_of(there, lean, other) {
    target.is_edge_of(there, lean, whole)
      and any choice in target.chosen() { choice.replacement == whole and choice.discarded == own }
  }
}

// Nobody knows of two texts that have the same SHA-256, but that can't be proved.
pub proof fn only_the_same_text_maps(
  first: Document,
  from_view: View,
  span: Span,
  lean: Lean,
  second: Document,
  to_view: View,
) {
  spec is_same = sha256(first.source) == sha256(second.source)

  claim if first.source == second.source { is_same }
  claim if first.version(from_view) returns from and second.version(to_view) returns target {
    (from.map_span(span, target) is not none) == (is_same and span.fits(from.text))
      and (from.map_position(span.start, target, lean) is not none)
        == (is_same and Span.empty_at(span.start).fits(from.text))
  }
}
