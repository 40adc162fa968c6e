// Compares the package with a plain model, which keeps a document as a tree and rewrites the tree
// to settle a mark. The model parses nothing, and calls nothing of the package's.

import reviewmarks { Decision, Document, Span, Version, View, parse, parse_lenient }
import ./helpers { pending_ids }

type Style = insertion | deletion | replacement | highlight

// What the tests generate. Each Bool says whether a comment follows.
type Step = word(Bool) | open(Style) | close(Bool)

// Every word is different, so that it can be found in any version.
type Node = word(Text) | comment(Int) | mark(Branch)

// A highlight only has old text.
type Branch { id: Int, style: Style, old_text: List<Node>, new_text: List<Node>, comment: Int? }

type Builder { steps: [Step], mark_count: Int = 0, word_count: Int = 0 }

fn Builder.next_id(edit self) -> Int {
  @mark_count += 1
  @mark_count - 1
}

// Returns the nodes up to the next `close`, and whether that asks for a comment.
fn Builder.nodes(edit self) -> (List<Node>, Bool) {
  var nodes = List<Node>()
  while @steps.first() is some(step) {
    @steps = @steps[1..]
    match step {
      :close(has_comment) => return (nodes, has_comment)
      :open(style) => nodes.push(:mark(@branch(style)))
      :word(has_comment) => {
        @word_count += 1
        nodes.push(:word("(é{@word_count})"))
        if has_comment { nodes.push(:comment(@next_id())) }
      }
    }
  }

  (nodes, false)
}

fn Builder.branch(edit self, style: Style) -> Branch {
  id = @next_id()
  (old_text, ends_old) = if style == :insertion { (List<Node>(), false) } else { @nodes() }
  (new_text, ends_new) = if style is :insertion | :replacement {
    @nodes()
  } else {
    (List<Node>(), false)
  }

  Branch {
    id,
    style,
    old_text,
    new_text,
    comment: if ends_old or ends_new { @next_id() } else { none },
  }
}

fn build(steps: [Step]) -> List<Node> {
  var builder = Builder { steps }, nodes = List<Node>()
  while not builder.steps.is_empty() { nodes += builder.nodes().0 }
  nodes
}

fn Branch.kept(self, decision: Decision) -> List<Node> {
  if decision == :reject or @style == :highlight { @old_text } else { @new_text }
}

fn typed(nodes: [Node]) -> Text {
  nodes
    .map(node => match node {
      :word(word) => word
      :comment(id) => "\{>>note {id}<<}"
      :mark(branch) => {
        old_text = typed(branch.old_text)
        new_text = typed(branch.new_text)
        mark = match branch.style {
          :insertion => "\{++{new_text}++}"
          :deletion => "\{--{old_text}--}"
          :replacement => "\{~~{old_text}~>{new_text}~~}"
          :highlight => "\{=={old_text}==}"
        }

        if branch.comment is some(id) { "{mark}\{>>note {id}<<}" } else { mark }
      }
    })
    .join("")
}

// Returns the words that are left if every mark gets the same decision.
fn words(nodes: [Node], decision: Decision) -> List<Text> {
  var found = List<Text>()
  for node in nodes {
    match node {
      :word(word) => found.push(word)
      :comment(_) => {}
      :mark(branch) => found += words(branch.kept(decision), decision)
    }
  }

  found
}

fn ids(nodes: [Node]) -> List<Int> {
  var found = List<Int>()
  for node in nodes {
    match node {
      :word(_) => {}
      :comment(id) => found.push(id)
      :mark(branch) => {
        found += [branch.id] + ids(branch.old_text) + ids(branch.new_text)
        if branch.comment is some(id) { found.push(id) }
      }
    }
  }

  found
}

fn settled(nodes: [Node], id: Int, decision: Decision) -> List<Node> {
  var left = List<Node>()
  for node in nodes {
    match node {
      :comment(own) if own == id => {}
      :word(_) | :comment(_) => left.push(node)
      :mark(branch) if branch.id == id => left += branch.kept(decision)
      :mark(branch) => left.push(:mark(Branch {
        ..branch,
        old_text: settled(branch.old_text, id, decision),
        new_text: settled(branch.new_text, id, decision),
        comment: if branch.comment == id { none } else { branch.comment },
      }))
    }
  }

  left
}

// What a version has made of each mark, by its id. It's none if the mark is still shown.
type Decisions = List<Decision?>

// Returns the text that a version has of some nodes.
fn shown(nodes: [Node], decisions: Decisions) -> Text {
  var left = copy nodes
  for id in ids(nodes) {
    if decisions[id] is some(decision) { left = settled(left, id, decision) }
  }

  typed(left)
}

// Pairs one version's text of each replacement with another's, if they have opposite sides.
fn swaps(nodes: [Node], from: Decisions, target: Decisions) -> List<(Text, Text)> {
  var found = List<(Text, Text)>()
  for node in nodes {
    :mark(branch) = node else continue
    decision = target[branch.id] else {
      found += swaps(branch.old_text + branch.new_text, from, target)
      continue
    }

    if branch.style == :replacement and from[branch.id] is some(other) and other != decision {
      found.push((shown(branch.kept(other), from), shown(branch.kept(decision), target)))
    } else {
      found += swaps(branch.kept(decision), from, target)
    }
  }

  found
}

fn expect_word_maps(word: Str, from: Version, target: Version, replaced: Map<Text, Text>) {
  start = from.text.find_bytes(word) else return
  moved = from.map_span(Span { start, end: start + word.size }, target) else panic("a span")
  there = target.text.find_bytes(word) else {
    expect moved.text_in(target.text) == (replaced.get(word) else "")
    return
  }

  expect moved == Span { start: there, end: there + word.size }
  expect from.map_position(start + 1, target, :left) == there + 1
  expect from.map_position(start + 1, target, :right) == there + 1
}

test "every version agrees with the model after each decision" (
  steps: List<Step>,
  picks: List<(u8, Decision)>,
) {
  var tree = build(steps), document = parse(typed(tree))
  original = words(tree, :reject).join("")
  for (pick, decision) in picks {
    pending = ids(tree)
    if pending.is_empty() { break }
    id = pending[Int(pick) % pending.size]
    document.settle(id, decision)
    tree = settled(tree, id, decision)
    expect pending_ids(document) == ids(tree)
    expect document.text(:marked) == typed(tree)
    expect document.text(:original) == original
    expect document.text(:current) == words(tree, :reject).join("")
    expect document.text(:revised) == words(tree, :accept).join("")
  }
}

test "one decision on everything leaves just the words" (steps: List<Step>, decision: Decision) {
  tree = build(steps)
  var document = parse(typed(tree))
  document.settle_all(decision)
  for view in [View.marked, :current, :revised] {
    expect document.text(view) == words(tree, decision).join("")
  }
}

test "a mark's dependencies are the decisions that would lose it" (steps: List<Step>) {
  tree = build(steps)
  document = parse(typed(tree))
  for mark in document.marks() {
    for decision in Decision.all {
      left = Set.of(ids(settled(tree, mark.id, decision)))
      for other in document.marks() {
        is_lost = other.id != mark.id and not left.has(other.id)
        chain = document.dependencies(other.id) else panic("a mark")
        is_unmet = chain.any(link => link.change == mark.id and link.needs != decision)
        expect mark.drops(decision, other) == is_lost
        expect (is_unmet or mark.comments.has(other.id)) == is_lost
      }
    }
  }
}

test "a word maps to itself, or else to its replacement if it's the whole of a side" (
  steps: List<Step>,
  pick: u8,
  decision: Decision,
) {
  tree = build(steps)
  count = ids(tree).size
  undecided: Decisions = List.filled(count, none)
  var document = parse(typed(tree)), decided = copy undecided
  before = document.version(:marked)
  if count > 0 {
    id = Int(pick) % count
    document.settle(id, decision)
    decided[id] = decision
  }

  versions: List<(Version, Decisions)> = [
    (before, undecided),
    (document.version(:source), undecided),
    (document.version(:marked), decided),
    (document.version(:original), decided.map(_ => some(Decision.reject))),
    (document.version(:current), decided.map(made => some(made else Decision.reject))),
    (document.version(:revised), decided.map(made => some(made else Decision.accept))),
  ]

  all_words = words(tree, :accept) + words(tree, :reject)
  for (from, for_from) in versions {
    for (target, for_target) in versions {
      replaced = Map.of_pairs(swaps(tree, for_from, for_target))
      for word in all_words { expect_word_maps(word, from, target, replaced) }
    }
  }
}

// The next test parses its text again for each closer, so it takes shorter ones.
type FewSteps = List<Step> where it.size <= 100

test "a forgotten closer or arrow is reported, and loses no word" (steps: FewSteps) {
  tree = build(steps)
  source = typed(tree)
  for at in 0..source.size {
    token = ["++}", "--}", "~~}", "==}", "<<}", "~>"].first_where(
      token => source.bytes[at..].starts_with(token)
    ) else continue
    document = parse_lenient(source[..at] + source[at + token.size..])
    expect not document.problems.is_empty()

    original = document.text(:original)
    revised = document.text(:revised)
    expect words(tree, :reject).all(word => original.contains(word))
    expect words(tree, :accept).all(word => revised.contains(word))
  }
}
