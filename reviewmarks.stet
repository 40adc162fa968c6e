// Parses the insertions, deletions, replacements, highlights and comments that reviewers type into
// plain text, and lets a caller accept or reject each one, or make more.

pub module

import ./comments { is_name }
import ./digest { Digest, digest_of }
import ./draft { Written }
import ./finder { find_marks }
import ./layout { Layout }
import ./marks
import ./pieces { Piece }
import ./planner
import ./problems { are_problems_of }
import ./requests
import ./review { Review }
import ./selection { joined_is_selected, selected }
import ./span
import ./tokens { has_no_token }
import ./version
import ./views { Contents, are_parsed_from }
import ./writer { origins_of }

pub type Body = marks.Body
pub type Decision = marks.Decision
pub type Dependency = marks.Dependency
pub type Edit = requests.Edit
pub type Fault = pieces.Fault
pub type Flaw = requests.Flaw
pub type Id = marks.Id
pub type Kind = tokens.Kind
pub type Lean = version.Lean
pub type Mark = marks.Mark
pub type Objection = requests.Objection
pub type Problem = problems.Problem
pub type Refusal = review.Refusal
pub type Remark = requests.Remark
pub type Reply = requests.Reply
pub type Request = requests.Request
pub type Span = span.Span
pub type Status = review.Status
pub type Subject = marks.Subject
pub type Version = version.Version
pub type View = views.View

// A text, its marks, and what has been decided about them. Settling a mark never changes the source
// or any mark's id.
pub type Document {
  pub readonly source: Text,
  pub readonly problems: List<Problem>,
  digest: Digest,
  pieces: List<Piece>,
  review: Review,
}
  claim are_parsed_from(@source.bytes, @pieces, @review.marks)
  claim @digest == digest_of(@source)
  claim are_problems_of(@problems, @pieces)
  claim every mark in @review.marks { mark.is_linked_in(@review.marks) }
  claim every method { @is_same_parse(old self) }

// The text has a mark that isn't whole. The list is never empty.
pub data BrokenMarks { problems: List<Problem> }

BrokenMarks is Shown {
  fn text(self) -> Text { @problems.map(problem => "{problem}").join("; ") }
}

// Reads a text, and fails if any of its marks is broken.
pub fn parse(source: Str) -> Document fails BrokenMarks {
  spec lenient = parse_lenient(source)

  claim fails == not lenient.problems.is_empty()
  claim if fails BrokenMarks { problems: reported } { reported == lenient.problems }
  claim if succeeds { identical(result, lenient) }

  document = parse_lenient(source)
  if not document.problems.is_empty() { fail BrokenMarks { problems: document.problems } }
  document
}

// Reads any text. A broken mark is kept as plain text, and is listed in the document's `problems`.
pub fn parse_lenient(source: Str) -> Document {
  claim result.source == source
  claim every id, _ in result.marks() { result.status(id) == :pending }
  claim terminates

  var cut = pieces.cut(source)
  found = find_marks(source, edit cut)
  Document {
    source,
    problems: problems.find(source, cut),
    digest: digest_of(source),
    pieces: cut,
    review: Review(found),
  }
}

// Returns a part of the source, such as the text that a mark adds.
pub fn Document.quote(self, part: Span) -> Str {
  require part.fits(@source)

  part.text_in(@source)
}

// Returns every mark, settled or not. A mark's id is its index.
pub fn Document.marks(self) -> [Mark] { @review.marks }

// Returns none if there's no such mark.
pub fn Document.status(self, id: Int) -> Status? { @review.statuses.get(id) }

// Returns every change that a mark is inside, from the innermost out, or none if there's no such
// mark. The mark is dropped if any of them doesn't get the decision that it needs.
pub fn Document.dependencies(self, id: Int) -> List<Dependency>? {
  claim (result is none) == (@status(id) is none)
  claim if result is some(chain) {
    chain.first() == @marks()[id].depends_on
      and (every i in 1..chain.size { chain[i].change < chain[i - 1].change })
      and (every link in chain { link.change < id })
      and every change, mark in @marks() {
        every needs: Decision {
          chain.has(Dependency { change, needs })
            == mark.keeps_only_if(needs, @marks()[id].span.start)
        }
      }
  }

  claim terminates

  var chain = List<Dependency>(), next = (try @marks().get(id)).depends_on
  while next is some(dependency) {
    spec last = chain.last()?.change else id

    invariant 0 <= last <= id and next == @marks()[last].depends_on
    invariant chain.is_empty() or chain.first() == @marks()[id].depends_on
    invariant every i in 1..chain.size { chain[i].change < chain[i - 1].change }
    invariant every link in chain { link.change < id }
    invariant every change, mark in @marks() {
      every needs: Decision {
        mark.keeps_only_if(needs, @marks()[id].span.start)
          == (chain.has(Dependency { change, needs })
            or mark.keeps_only_if(needs, @marks()[last].span.start))
      }
    }

    decreases if next is some(outer) { outer.change + 1 } else { 0 }

    chain.push(dependency)
    next = @marks()[dependency.change].depends_on
  }

  chain
}

// Accepts or rejects a pending mark. That drops its comments, and the marks inside any text that
// the decision throws away. Either decision removes a comment, or removes a highlight and leaves
// its text. A refusal changes nothing.
pub fn Document.settle(edit self, id: Int, decision: Decision) fails Refusal {
  claim succeeds == ((old self).status(id) == :pending)
  claim if fails { identical(self, old self) }
  claim if succeeds {
    @status(id) == :settled(decision) and every other, mark in @marks() {
      is_dropped = @marks()[id].drops(decision, mark)
      other == id or @status(other) == if is_dropped { :dropped } else { (old self).status(other) }
    }
  }

  @review.settle(id, decision)
}

// Settles every mark that's still pending.
pub fn Document.settle_all(edit self, decision: Decision) {
  claim every other, mark in @marks() {
    before = (old self).status(other)
    is_dropped = any id, outer in @marks() {
      (old self).status(id) == :pending
        and @status(id) == :settled(decision)
        and outer.drops(decision, mark)
    }

    @status(other)
      == if is_dropped {
        :dropped
      } else if before == :pending {
        :settled(decision)
      } else {
        before
      }
  }

  @review.settle_all(decision)
}

// A new document, and for each request, the ids there of the marks and comments that it made.
pub data Annotated { document: Document, ids: List<List<Id>> }

// Returns a document whose source is this one's marked text, with the marks that were requested.
// The requests may be in any order, and their spans are all in this document's revised text.
pub fn Document.annotate(self, author: Str, requests: [Request]) -> Annotated fails Objection {
  claim if not @problems.is_empty() { fails }
  claim if succeeds {
    result.ids.size == requests.size
      and (every id, _ in result.document.marks() { result.document.status(id) == :pending })
      and every request in requests {
        request is not :reply(reply) or @status(reply.id) == :pending
      }
  }

  if not @problems.is_empty() { fail Objection.broken_marks(@problems) }
  if not is_name(author) { fail Objection.invalid_name }

  marked = views.marked_pieces(@source, @pieces, @review)
  layout = Layout(@source, marked, @marks())
  for index, request in requests {
    if request.flaw(layout.revised, @review.statuses) is some(flaw) {
      fail Objection.bad_request(index, flaw)
    }
  }

  Written { source, ids } = draft.write(layout, planner.plan(layout, requests), author)
  Annotated { document: parse_lenient(source), ids }
}

// Returns the text as a view shows it.
pub fn Document.text(self, view: View) -> Text {
  claim result == @version(view).text
  claim if view != :marked or has_no_token(@shown_text(view)) { result.bytes == @shown_text(view) }

  @version(view).text
}

// Returns the same text, along with what it takes to map positions to any other version of the
// same source.
pub fn Document.version(self, view: View) -> Version {
  claim result.copied_text() == @shown_text(view)
  claim if view != :marked or has_no_token(@shown_text(view)) {
    result.text.bytes == @shown_text(view)
  }

  claim result.adds_only_separators() or @has_pending_authored_deletion()
  claim every origin, is_shown in @shown_bytes(view) {
    is_shown == any position in 0..result.text.size { result.copies(position, origin) }
  }

  claim views.are_all_chosen(result.chosen(), @pieces, @review, view)
  claim result.is_copied_from(@source.bytes) and result.has_digest(digest_of(@source))
  claim terminates

  Contents { parts, choices } = views.contents(@source, @pieces, @review, view)
  proof joined_is_selected(@source.bytes, origins_of(parts), @shown_bytes(view))
  made = version.assemble(@source, @digest, parts, choices)
  proof made.copies_just(@source.bytes, origins_of(parts))
  made
}

// Whether two documents differ only in what has been decided.
internal spec fn Document.is_same_parse(self, other: Document) -> Bool {
  @source == other.source
    and @problems == other.problems
    and identical(@pieces, other.pieces)
    and identical(@review.marks, other.review.marks)
}

// The bytes of the source that a view has, in order.
internal spec fn Document.shown_text(self, view: View) -> [u8] {
  selected(@source.bytes, @shown_bytes(view))
}

internal spec fn Document.shown_bytes(self, view: View) -> [Bool] {
  views.shown_bytes(@source.size, @pieces, @review, view)
}

// Only such a deletion can need a signature to be written for it.
internal spec fn Document.has_pending_authored_deletion(self) -> Bool {
  views.has_pending_authored_deletion(@review)
}

// What a view makes of a mark, or none if it shows the mark or there's no such mark.
internal spec fn Document.decision_in(self, view: View, id: Int) -> Decision? {
  views.decision_in(view, try @status(id))
}

// Whether a byte of the source is in a closed comment, which may be a signature or a separator.
internal spec fn Document.is_in_comment(self, at: Int) -> Bool {
  any piece in @pieces { piece.role is :comment | :separator and piece.span.has(at) }
}

// These two let the laws in proved.stet use the pieces, which are private.
internal proof fn Document.has_piece_at(self, at: Int) {
  require 0 <= at < @source.size
  claim any piece in @pieces { piece.span.has(at) }
}

internal proof fn Document.has_ordered_pieces(self) { claim pieces.are_ordered(@pieces) }
