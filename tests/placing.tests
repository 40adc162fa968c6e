// Compares where new marks go with a slow model that's written from the rules. The model works on a
// list of characters, tokens and comments. It uses the package only to read the old marked text.

import reviewmarks { Document, Edit, Mark, Remark, Reply, Request, Span, parse }
import unicode
import ./drawn { Picks, Steps, Wishes, document_of, requests_of }
import ./helpers { pending_ids }

// A character may have a position in the revised text. A comment may be attached to a mark.
type Role = char(Int?) | token | comment(Int?)

// `owner` is the older mark that an atom is part of, and `around` has those that it's inside, from
// the outermost in. `request` is the one that made it.
type Atom {
  text: Text,
  role: Role,
  owner: Int? = none,
  around: List<Int> = [],
  begins_mark: Bool = false,
  request: Int? = none,
}

fn atoms_of(document: Document) -> List<Atom> {
  marks = document.marks()
  var atoms = List<Atom>(), at: Size = 0, position = 0
  while at < document.source.size {
    rest = document.source[at..]
    mark = marks.last_where(mark => mark.span.has(at))
    around = marks.filter(outer => outer.span.has(at)).map(outer => Int(outer.id))
    var atom = Atom { text: "{rest.char_list()[0]}", role: :char(none), around }
    if mark is some(Mark { id, span, body: :comment(_, subject), .. }) {
      role: Role = if subject is :mark(on) { :comment(on) } else { :comment(none) }
      atom = Atom { text: document.quote(span), role, owner: id, begins_mark: true }
    } else if rest.starts_with(`{>>`) {
      signed = atoms.last_where(earlier => earlier.role is :token)?.owner
      atom = Atom { text: rest[..rest.find_or_end('}') + 1], role: :comment(signed) }
    } else if mark is some(own) and token_size(own, at) is some(size) {
      atom = Atom {
        text: rest[..size],
        role: :token,
        owner: own.id,
        begins_mark: at == own.span.start,
      }
    } else if not marks.any(outer => outer.discarded_by(:accept)?.has(at) == true) {
      atom.role = :char(position)
      position += atom.text.size
    }

    at += atom.text.size
    if atom.text != `{>><<}` { atoms.push(atom) }
  }

  atoms
}

fn token_size(mark: Mark, at: Size) -> Size? {
  if at == mark.span.start or at == mark.span.end - 3 { return 3 }
  if mark.body is :replacement(removed, _) and at == removed.end { 2 } else { none }
}

fn Atom.is_space(self) -> Bool { @role is :char(_) and (@text == " " or @text == "\u{3000}") }

fn Atom.is_in(self, start: Int, end: Int) -> Bool { @role is :char(some(at)) and start <= at < end }

fn first_in(atoms: [Atom], span: Span) -> Size {
  atoms.find_where(atom => atom.is_in(span.start, span.end)) else panic("a character")
}

fn last_in(atoms: [Atom], span: Span) -> Size {
  atoms.find_last_where(atom => atom.is_in(span.start, span.end)) else panic("a character")
}

fn opener_of(atoms: [Atom], id: Int) -> Size {
  atoms.find_where(atom => atom.owner == id) else panic("a mark")
}

fn closer_of(atoms: [Atom], id: Int) -> Size {
  atoms.find_last_where(atom => atom.owner == id) else panic("a mark")
}

// Returns the indexes of the comments that run on from a token or a comment.
fn thread(atoms: [Atom], from: Size) -> List<Size> {
  about = if atoms[from].role is :comment(subject) { subject } else { atoms[from].owner }
  var found = List<Size>()
  for at in from + 1..atoms.size {
    if atoms[at].role == :comment(about) {
      found.push(at)
    } else if not atoms[at].is_space() {
      break
    }
  }

  found
}

fn said(words: Str, subject: Int?, request: Int) -> Atom {
  text = "\{>>@ann: {unicode.trim(words)}<<}"
  Atom { text, role: :comment(subject), begins_mark: true, request }
}

fn add_reply(edit atoms: List<Atom>, id: Int, words: Str, request: Int) {
  end = closer_of(atoms, id)
  subject = if atoms[end].role is :comment(on) { on } else { some(id) }
  atoms.insert((thread(atoms, end).last() else end) + 1, said(words, subject, request))
}

// A new mark goes round the atoms from `start` up to `end`.
type NewMark {
  start: Size,
  end: Size,
  opener: Text,
  closer: Text,
  request: Int,
  words: Text? = none,
}

fn highlight(atoms: [Atom], remark: Remark, request: Int) -> NewMark {
  var start = first_in(atoms, remark.span), end = last_in(atoms, remark.span) + 1
  (first, last) = (atoms[start].around, atoms[end - 1].around)
  if first.first_where(id => not last.has(id)) is some(id) { start = opener_of(atoms, id) }
  if last.first_where(id => not first.has(id)) is some(id) {
    end = closer_of(atoms, id) + 1
    while atoms.get(end)?.role == :comment(id) { end += 1 }
  }

  NewMark { start, end, opener: `{==`, closer: `==}`, request, words: remark.words }
}

fn insertion(atoms: [Atom], change: Edit, request: Int) -> NewMark {
  var at = atoms.size
  if atoms.find_where(atom => atom.is_in(change.span.end, Int.max_value())) is some(next) {
    before = atoms.last_where(atom => atom.is_in(0, change.span.end))
    outside = atoms[next].around.first_where(id => before?.around.has(id) != true)
    at = if outside is some(id) { opener_of(atoms, id) } else { next }
  }

  if not change.span.is_empty() {
    first = atoms[first_in(atoms, change.span)].around
    last = last_in(atoms, change.span)
    if atoms[last].around.last_where(id => first.has(id)) is some(id) {
      closer = closer_of(atoms, id)
      if not atoms[last + 1..closer].any(atom => atom.role is :char(some(_))) { at = closer }
    }
  }

  NewMark { start: at, end: at, opener: `{++`, closer: "{change.text}++}", request }
}

fn changes(atoms: [Atom], change: Edit, request: Int) -> List<NewMark> {
  var made = List<NewMark>(), old_text = ""
  for at, atom in atoms {
    if not atom.is_in(change.span.start, change.span.end) { continue }
    old_text += atom.text
    if made.last()?.end == at {
      made[made.size - 1].end += 1
    } else {
      made.push(NewMark { start: at, end: at + 1, opener: `{--`, closer: `--}`, request })
    }
  }

  if old_text == change.text { return [] }
  if made.size == 1 and change.text != "" {
    made[0].opener = `{~~`
    made[0].closer = "~>{change.text}~~}"
  } else if change.text != "" {
    made.push(insertion(atoms, change, request))
  }

  made[made.size - 1].words = change.reason
  made
}

fn new_marks(atoms: [Atom], requests: [Request]) -> List<NewMark> {
  var made = List<(Size, NewMark)>()
  for index, request in requests {
    match request {
      :edit(change) => made += changes(atoms, change, index).map(mark => (change.span.start, mark))
      :remark(remark) => made.push((remark.span.start, highlight(atoms, remark, index)))
      :reply(_) => {}
    }
  }

  made.sorted_by(((place, mark)) => (mark.start, mark.end, place)).map(pair => pair.1)
}

// Moves up the comments of one token that a new mark would part from them, if there is one.
fn move_up(edit atoms: List<Atom>, made: [NewMark]) -> Bool {
  for at in 0..atoms.size {
    if atoms[at].role is not :token { continue }
    comments = thread(atoms, at)
    last = comments.last() else continue
    if not made.any(mark => at < mark.start <= last or at < mark.end <= last) { continue }
    for i, from in comments {
      comment = atoms.remove(from)
      atoms.insert(at + 1 + i, comment)
    }

    return true
  }

  false
}

// Whether an atom is the closer of a deletion that shares the signature of the insertion after it.
fn shares_signature(atoms: [Atom], at: Size, marks: [Mark]) -> Bool {
  id = atoms[at].owner else return false
  atoms[at].text == `--}`
    and marks[id].author is not none
    and not atoms.any(atom => atom.role == :comment(id) and not atom.begins_mark)
}

// Signs each such deletion that something new has parted from its insertion.
fn sign_parted(edit atoms: List<Atom>, marks: [Mark]) {
  for at in reverse 0..atoms.size {
    if not shares_signature(atoms, at, marks) or atoms[at + 1].request is none { continue }
    deletion = marks[atoms[at].owner else panic("an older mark")]
    name = deletion.author else panic("an author")
    atoms.insert(at + 1, Atom { text: "\{>>@{name}<<}", role: :comment(deletion.id) })
  }
}

// Returns the atoms of the new source, which has no separators.
fn modeled(take atoms: List<Atom>, requests: [Request], pending: [Int]) -> List<Atom> {
  for index, request in requests {
    :reply(Reply { id, words }) = request else continue
    add_reply(edit atoms, pending.find(id) else panic("a pending mark"), words, index)
  }

  var made = new_marks(atoms, requests)
  while move_up(edit atoms, made) { made = new_marks(atoms, requests) }

  for NewMark { start, end, opener, closer, request, words } in reverse made {
    if words is some(text) { atoms.insert(end, said(text, none, request)) }
    atoms.insert(end, Atom { text: closer + `{>>@ann<<}`, role: :token })
    atoms.insert(start, Atom { text: opener, role: :token, begins_mark: true, request })
  }

  atoms
}

// Returns the span that a request has, or that its highlight would have.
fn reach(atoms: [Atom], request: Request) -> (Int, Int)? {
  match request {
    :edit(Edit { span, .. }) => (span.start, span.end)
    :remark(remark) => {
      mark = highlight(atoms, remark, 0)
      size_before = atoms.map(atom => if atom.role is :char(some(_)) { atom.text.size } else { 0 })
      (size_before[..mark.start].sum(), size_before[..mark.end].sum())
    }
    :reply(_) => none
  }
}

fn overlap(atoms: [Atom], a: Request, b: Request) -> Bool {
  reach(atoms, a) is some(one)
    and reach(atoms, b) is some(other)
    and one.0 < other.1
    and other.0 < one.1
}

// Expects a refusal just if two requests overlap, and otherwise the model's source and ids.
fn expect_as_modeled(document: Document, atoms: [Atom], requests: [Request]) -> Bool {
  made = document.annotate("ann", requests) catch e {
    expect e is :bad_request(later, :overlaps(earlier))
      and earlier < later
      and overlap(atoms, requests[earlier], requests[later])
    return false
  }

  for later, request in requests {
    expect not requests[..later].any(earlier => overlap(atoms, earlier, request))
  }

  var expected = modeled(copy atoms, requests, pending_ids(document))
  sign_parted(edit expected, parse(document.text(:marked)).marks())
  expect made.document.source.replace(`{>><<}`, "") == expected.map(atom => atom.text).join("")
  expect made.document.text(:marked) == made.document.source

  makers = expected.filter(atom => atom.begins_mark).map(atom => atom.request)
  expect made.document.marks().size == makers.size
  expect made.ids.size == requests.size
  for index, ids in made.ids {
    expect ids == made.document.marks().map(mark => mark.id).filter(id => makers[id] == index)
    expect ids.all(id => made.document.marks()[id].author == "ann")
  }

  true
}

test "new marks go where the model puts them" (steps: Steps, picks: Picks, wishes: Wishes) {
  document = document_of(steps, picks)
  atoms = atoms_of(parse(document.text(:marked)))
  var kept = List<Request>()
  for request in requests_of(wishes, document) {
    kept.push(request)
    if not expect_as_modeled(document, atoms, kept) { _ = kept.pop() }
  }
}

test "so do any two requests, in texts that are crowded with marks and comments" {
  set_time_limit(120s)
  document = parse(
    each(
      `{++a++} {>>@bob<<} {>>c<<}d`,
      `a{++ {>>b<<}{==c==} {>>d<<}++} {>>e<<}`,
      `{~~a~> {>>b<<}c~~}{>><<}{>>d<<} {>>e<<}f`,
      `{--a--} {>>b<<}{++{--c--}d{++e++}++}{====}f`,
      `a{--b--}{++c++} {>>@bob<<}{--d--}{--e--}{++{>>@cy<<}f++}{--g--}`,
    )
  )

  size = document.text(:revised).size
  var requests = pending_ids(document).map(id => Request.reply(Reply { id, words: "r" }))
  for start in 0..=size {
    for end in start..=size {
      span = Span { start, end }
      requests += [:edit(Edit { span, text: "" }), :edit(Edit { span, text: "x", reason: "y" })]
      if start < end { requests.push(:remark(Remark { span, words: "z" })) }
    }
  }

  atoms = atoms_of(document)
  for first in requests {
    for second in requests { _ = expect_as_modeled(document, atoms, [first, second]) }
  }
}
