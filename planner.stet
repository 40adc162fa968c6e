// Turns requests into the tokens, text and comments to add, each at its place in the source.

import ./layout { Layout }
import ./requests { Edit, Objection, Remark, Reply, Request }
import ./span { Span }
import ./tokens { Kind, Token }

pub type Content = token(Token) | text(Text) | signature | comment(Text)

// `request` is an index in the list of requests.
pub data Addition { at: Size, request: Size, content: Content }

// Both lists are in the order in which they're to be written. Replies are kept apart because each
// stays with the token or the comment that ends at its place, even if that moves.
pub data Plan { request_count: Size, additions: List<Addition>, replies: List<Addition> }

// Each request has to be free of flaws of its own.
pub fn plan(layout: Layout, requests: [Request]) -> Plan fails Objection {
  var planner = Planner { layout }, replies = List<Addition>()
  for index in in_order(requests) {
    match requests[index] {
      :edit(change) => {
        planner.move_to(index, change.span)
        planner.add_edit(change)
      }
      :remark(remark) => {
        // Spans that don't overlap widen over different marks, so this is linear in all.
        extent = layout.widened(remark.span)
        planner.move_to(index, extent.revised)
        planner.surround(extent.source, :highlight)
        planner.comment_on_last(remark.words)
      }
      :reply(Reply { id, words }) => {
        replies.push(Addition {
          at: layout.reply_point(id),
          request: index,
          content: :comment(words),
        })
      }
    }
  }

  replies.sort_by_int(reply => reply.at)
  Plan { request_count: requests.size, additions: take planner.additions, replies }
}

// Returns the requests' indexes in the order of their spans. An insertion comes after a span that
// ends at its place, and before one that begins there. The sort is stable, so replies, and
// insertions at one place, keep the list's order.
fn in_order(requests: [Request]) -> List<Size> {
  var indexes: List<Size> = List.filled_by(requests.size, index => index)
  indexes.sort_by(index => match requests[index] {
    :edit(Edit { span, .. }) | :remark(Remark { span, .. }) => (span.start, span.end)
    :reply(_) => (0, 0)
  })

  indexes
}

type Planner {
  layout: read Layout,
  additions: List<Addition> = [],

  // The latest request, and where its span ends in the revised text.
  request: Size = 0,
  end: Size = 0,
}

fn Planner.move_to(edit self, request: Size, span: Span) fails Objection {
  if span.start < @end {
    fail Objection.bad_request(max(request, @request), :overlaps(min(request, @request)))
  }

  @request = request
  @end = span.end
}

fn Planner.add_edit(edit self, change: Edit) {
  if change.span.text_in(@layout.revised) == change.text { return }

  stretches = @layout.stretches(change.span)
  if stretches is [whole] and not change.text.is_empty() {
    @add(whole.start, :token(:opener(:replacement)))
    @add(whole.end, :token(:arrow))
    @add(whole.end, :text(change.text))
    @close(whole.end, :replacement)
  } else {
    for stretch in stretches { @surround(stretch, :deletion) }
    if not change.text.is_empty() {
      at = @layout.insertion_point(change.span)
      @add(at, :token(:opener(:insertion)))
      @add(at, :text(change.text))
      @close(at, :insertion)
    }
  }

  if change.reason is some(reason) { @comment_on_last(reason) }
}

fn Planner.surround(edit self, part: Span, kind: Kind) {
  @add(part.start, :token(:opener(kind)))
  @close(part.end, kind)
}

fn Planner.close(edit self, at: Size, kind: Kind) {
  @add(at, :token(:closer(kind)))
  @add(at, :signature)
}

fn Planner.comment_on_last(edit self, words: Str) {
  at = @additions.last()?.at else panic("a mark has just been made")
  @add(at, :comment(words))
}

fn Planner.add(edit self, at: Size, take content: Content) {
  @additions.push(Addition { at, request: @request, content })
}
