// Laws about several calls. This file is only here for its proofs, and users can't import it.

import ./reviewmarks { Decision, Document, View, parse_lenient }

pub fn rejecting_everything_gives_the_original(source: Str) -> Bool {
  claim result

  var document = parse_lenient(source)
  original = document.text(:original)
  document.settle_all(:reject)
  document.text(:revised) == original and document.text(:current) == original
}

pub fn settling_keeps_the_original(edit document: Document, id: Int, decision: Decision) -> Bool {
  claim if succeeds { result }

  original = document.text(:original)
  document.settle(id, decision)
  document.text(:original) == original
}

pub fn order_makes_no_difference(
  document: Document,
  a: Int,
  for_a: Decision,
  b: Int,
  for_b: Decision,
) -> ProofOnly<Bool> {
  require document.status(a) == :pending and document.status(b) == :pending
  require document.marks()[a].is_independent_of(document.marks()[b])
  claim succeeds and result

  var one_way = copy document, other_way = copy document
  one_way.settle(a, for_a)
  one_way.settle(b, for_b)
  other_way.settle(b, for_b)
  other_way.settle(a, for_a)
  proof_only(identical(one_way, other_way))
}

pub fn reject_insertion(edit document: Document, id: Int) {
  require document.status(id) == :pending
  claim succeeds
  claim if document.marks()[id].body is :insertion(added) {
    every other, mark in document.marks() {
      if added.start <= mark.span.start < added.end { document.status(other) == :dropped }
    }
  }

  document.settle(id, :reject)
}
