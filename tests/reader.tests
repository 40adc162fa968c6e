// Compares the parser with a slow reader that's written from README.md and NOTES.md, on texts that
// may be broken. It works by recursion and by looking back, and calls nothing of the package's.

import reviewmarks { Document, Fault, Kind, Lean, Span, View, parse_lenient }
import unicode
import ./composing { Stroke, compose, tokens_of }

// A whole change or highlight. `tokens` are its opener, any arrow, and its closer.
type Found { kind: Kind, tokens: List<Span> }

type Reader {
  source: Str,
  at: Size = 0,
  found: List<Found> = [],
  comments: List<Span> = [],
  faults: List<(Size, Fault)> = [],
}

fn read(source: Str) -> Reader {
  var reader = Reader { source }
  _ = reader.read_inside(none)
  reader.found.sort_by(mark => mark.tokens[0].start)
  reader.faults.sort_by(fault => fault.0)
  reader
}

fn Reader.has(self, token: Str, at: Size) -> Bool { @source.bytes[at..].starts_with(token) }

fn Reader.advance(edit self, size: Size) -> Span {
  @at += size
  Span { start: @at - size, end: @at }
}

// Reads on to a mark's closer, and returns its arrows and then that closer, or none if it has none.
fn Reader.read_inside(edit self, outer: Kind?) -> List<Span>? {
  var tokens = List<Span>()
  while @at < @source.size {
    if Kind.all.find_where(kind => @has(kind.opener, @at)) is some(i) {
      @read_mark(Kind.all[i])
    } else if Kind.all.find_where(kind => @has(kind.closer, @at)) is some(i) {
      closer = @advance(3)
      if outer == Kind.all[i] { return tokens + [closer] }
      @faults.push((closer.start, :stray_closer(Kind.all[i])))
    } else if outer == :replacement and @has("~>", @at) {
      tokens.push(@advance(2))
    } else {
      @at += 1
    }
  }

  none
}

fn Reader.read_mark(edit self, kind: Kind) {
  if kind == :comment and @comment_end() is some(end) {
    @comments.push(@advance(end - @at))
    return
  }

  opener = @advance(3)
  match @read_inside(kind) {
    none => @faults.push((opener.start, :unclosed(kind)))
    some(rest) if kind == :replacement and rest.size == 1 =>
      @faults.push((opener.start, :missing_arrow))
    some(rest) if rest.size > 2 => @faults.push((opener.start, :several_arrows))
    some(rest) => @found.push(Found { kind, tokens: [opener] + rest })
  }
}

fn Reader.comment_end(self) -> Size? {
  var depth = 0
  for at in @at..@source.size {
    if @has(`{>>`, at) { depth += 1 }
    if @has(`<<}`, at) { depth -= 1 }
    if depth == 0 { return at + 3 }
  }

  none
}

fn is_within(span: Span, at: Int) -> Bool { span.start <= at < span.end }

fn Reader.is_in_comment(self, at: Int) -> Bool { @comments.any(comment => is_within(comment, at)) }

// Returns the positions of the bytes that the original or the revised text has.
fn Reader.kept(self, view: View) -> List<Int> {
  var is_kept = List.filled_by(@source.size, at => not @is_in_comment(at))
  for mark in @found {
    tokens = mark.tokens
    side = if mark.kind == :replacement and view == :revised { 1 } else { 0 }
    is_lost = mark.kind == if view == :revised { Kind.deletion } else { Kind.insertion }
    for at in tokens[0].start..tokens[tokens.size - 1].end {
      if is_lost or not tokens[side].end <= at < tokens[side + 1].start { is_kept[at] = false }
    }
  }

  List.filled_by(@source.size, at => Int(at)).filter(at => is_kept[at])
}

// Returns the character that a byte is part of.
fn Reader.char_at(self, at: Size) -> Char {
  if @source.bytes.decode_char(at) is some((c, _)) { c } else { @char_at(at - 1) }
}

fn is_gap(c: Char) -> Bool {
  c.is_space() and c is not '\n'..='\r' | '\u{85}' | '\u{2028}' | '\u{2029}'
}

// Returns the start of the mark whose token a comment follows.
fn Reader.subject(self, comment: Span) -> Size? {
  var at = comment.start
  while at > 0 and (is_gap(@char_at(at - 1)) or @is_in_comment(at - 1)) {
    if @comments.any(other => other.size() == 6 and other.end == at) { return none }
    at -= 1
  }

  @found.first_where(mark => mark.tokens.any(token => token.end == at))?.tokens[0].start
}

fn Reader.passage(self, comment: Span) -> Str {
  var last = comment.start
  while last > 0 and (@is_blank(last - 1) or @is_in_token(last - 1)) { last -= 1 }
  if last == 0 { return "" }

  var start = last, end = last
  while start > 0 and not @ends_passage(start - 1) { start -= 1 }
  while not @ends_passage(end) { end += 1 }
  while @is_blank(start) { start += 1 }
  while @is_blank(end - 1) { end -= 1 }
  @source[start..end]
}

fn Reader.ends_passage(self, at: Size) -> Bool {
  comment = @comments.first_where(comment => is_within(comment, at)) else return @source[at] == '\n'
  comment.size() > 6 and @subject(comment) is none
}

fn Reader.is_in_token(self, at: Size) -> Bool {
  @found.any(mark => mark.tokens.any(token => is_within(token, at)))
}

fn Reader.is_blank(self, at: Size) -> Bool { @char_at(at).is_space() or @is_in_comment(at) }

// Returns a comment's author and words.
fn Reader.said(self, comment: Span) -> (Text?, Text) {
  inside = unicode.trim(@source[comment.start + 3..comment.end - 3])
  (before, after) = inside.cut(':')
  (first, rest) = if before.contains("：") { inside.cut_text("：") } else { (before, after) }
  is_name = first.char_list().all(
    c => "LMN".has(unicode.category(c).label[0]) or "_-.+@'’·・\u{200c}\u{200d}".contains("{c}")
  )

  if first.size < 2 or first[0] != '@' or not is_name { return (none, inside) }
  (first[1..], unicode.trim(rest else ""))
}

// Describes each mark, along with where it starts.
fn Reader.marks(self) -> List<(Size, Text)> {
  var lines = List<(Size, Text)>(), signers = Map<Size, Text>()
  for comment in @comments.filter(comment => comment.size() > 6) {
    (author, words) = @said(comment)
    subject = @subject(comment)
    if subject is some(start) and author is some(name) and words == "" and not signers.has(start) {
      signers[start] = name
      continue
    }

    about = if subject is some(start) { "{start}" } else { "'{@passage(comment)}'" }
    lines.push((comment.start, "to {comment.end}: '{words}' on {about} by {author else "nobody"}"))
  }

  for mark in @found {
    start = mark.tokens[0].start
    end = mark.tokens[mark.tokens.size - 1].end
    shares = mark.kind == :deletion and @has(`{++`, end)
    author = signers.get(start) else if shares { signers.get(end) } else { none }
    texts = List.filled_by(
      mark.tokens.size - 1,
      i => "{@source[mark.tokens[i].end..mark.tokens[i + 1].start]}",
    )
    lines.push((start, "to {end}: {mark.kind.name} {texts.join("|")} by {author else "nobody"}"))
  }

  lines.sorted_by(line => line.0)
}

fn marks_of(document: Document) -> List<(Size, Text)> {
  document.marks().map(mark => {
    what = match mark.body {
      :insertion(added) => "insertion {document.quote(added)}"
      :deletion(removed) => "deletion {document.quote(removed)}"
      :replacement(removed, added) =>
        "replacement {document.quote(removed)}|{document.quote(added)}"
      :highlight(passage) => "highlight {document.quote(passage)}"
      :comment(words, :mark(id)) => "'{document.quote(words)}' on {document.marks()[id].span.start}"
      :comment(words, :passage(passage)) =>
        "'{document.quote(words)}' on '{document.quote(passage)}'"
    }

    (mark.span.start, "to {mark.span.end}: {what} by {mark.author else "nobody"}")
  })
}

fn expect_same_reading(source: Str) {
  reader = read(source)
  document = parse_lenient(source)
  expect marks_of(document) == reader.marks()
  expect document.problems.map(problem => (problem.span.start, problem.fault)) == reader.faults
  for problem in document.problems {
    before = source[..problem.span.start]
    expect problem.line == 1 + before.count("\n")
    expect problem.column == 1 + (before.cut_last('\n').1 else before).char_count()
  }

  for view in [View.original, :revised] {
    expect document.text(view).bytes == reader.kept(view).map(at => source[at])
  }
}

const scraps: List<Text> = [
  `{`,
  `}`,
  "+",
  "-",
  "~",
  "<",
  "~>",
  " ",
  "\t",
  "\n",
  "\r\n",
  "é",
  "\u{a0}",
  "\u{3000}",
  "，",
  "a",
  "@",
  ":",
  "：",
  "?",
  `{>><<}`,
  `{>> <<}`,
  `{>>@a<<}`,
  `{>>@é_1.B-+@: <<}`,
  `{>>@b: c<<}`,
  `{>>@李：c: d：<<}`,
  `{>>d<<}`,
  `{>>@`,
]

type Scrap = Int where 0 <= it < scraps.size
type Step = scrap(Scrap) | open(Kind) | close | lone_opener(Kind) | lone_closer(Kind)

// The slow reader takes quadratic time.
type Steps = List<Step> where it.size <= 60

// A lone opener usually breaks all the marks around it, so those are left out of some texts.
fn source_of(steps: [Step], has_lone_tokens: Bool) -> Text {
  compose(steps.map(step => match step {
    :scrap(index) => Stroke.text(scraps[index])
    :open(kind) => Stroke.open(tokens_of(kind))
    :close => Stroke.close
    :lone_opener(kind) => Stroke.text(if has_lone_tokens { kind.opener } else { "" })
    :lone_closer(kind) => Stroke.text(if has_lone_tokens { kind.closer } else { "" })
  }))
}

test "any text is read as the slow reader reads it" (steps: Steps, has_lone_tokens: Bool) {
  expect_same_reading(source_of(steps, has_lone_tokens))
}

test "so is every short run of tokens" {
  set_time_limit(120s)
  tokens = ["", `{--`, `--}`, `{~~`, "~>", `~~}`, `{>>`, `<<}`, `{`]
  first = each(tokens)
  for second in tokens {
    for third in tokens {
      for fourth in tokens {
        for fifth in tokens { expect_same_reading("{first}{second}{third}{fourth}{fifth}") }
      }
    }
  }
}

test "so is a comment after any two scraps, and one that's made of them" {
  opening = each("", "x", `{++x++}`, `{++x++}{>>@z<<}`)
  for first in scraps {
    for second in scraps {
      expect_same_reading("{opening}{first}{second}\{>>@y<<}")
      expect_same_reading("{opening}\{>>@{first}{second}<<}")
    }
  }
}

test "so is whatever comes in or between a mark and an insertion that may be signed" {
  (opener, closer) = each((`{--`, `--}`), (`{==`, `==}`), (`{~~a~>`, `~~}`), (`{++`, `--}`))
  fillers = ["", " ", `{>><<}`, `{>>@a<<}`, `{>>@b: c<<}`, `{--d--}`, `{++e++}`, `{++`]
  for inside in fillers {
    for between in fillers {
      for first in fillers {
        for after in fillers {
          expect_same_reading("{opener}{inside}{closer}{between}\{++{first}++}{after}\{>>@y<<}")
        }
      }
    }
  }
}

// This goes past the last of Unicode's spaces, and takes in letters and accents of many scripts.
test "so is each character, in a name, between a mark and a comment, and around words" {
  for code in 0..0x3100 {
    c = Char.of(u32(code)) else panic("surrogates come later")
    expect_same_reading("\{>>@a{c}b: c<<}")
    expect_same_reading("\{++x++}{c}\{>>y<<}")
    expect_same_reading("{c}x{c}\{>>{c}@a:{c}y{c}<<}")
  }
}

// This doesn't use the rule for passages. A comment that has lost its text can't be shown anywhere.
test "a comment's passage has the last text before it" (steps: Steps, has_lone_tokens: Bool) {
  source = source_of(steps, has_lone_tokens)
  reader = read(source)
  document = parse_lenient(source)
  for mark in document.marks() {
    :comment(_, :passage(passage)) = mark.body else continue
    last = List
      .filled_by(mark.span.start, at => at)
      .find_last_where(at => not reader.is_blank(at) and not reader.is_in_token(at))
    if last is some(at) { expect passage.has(at) } else { expect passage.is_empty() }
  }
}

fn passages_in(document: Document) -> List<Span> {
  document.marks().filter_map(mark => if mark.body is :comment(_, :passage(passage)) {
    some(passage)
  } else {
    none
  })
}

// Nor does this. It tries each place where a comment would be attached to a mark.
test "signing a mark, or commenting on it, never changes another comment's passage" (
  steps: Steps,
  has_lone_tokens: Bool,
) {
  source = source_of(steps, has_lone_tokens)
  reader = read(source)
  attached =
    reader.comments.filter(comment => comment.size() > 6 and reader.subject(comment) is not none)

  before = passages_in(parse_lenient(source))
  for Span { end: at, .. } in reader.found.flat_map(mark => mark.tokens) + attached {
    for added in [`{>>@z<<}`, "\{>>@z: two\nlines<<}"] {
      expected = before.map(passage => Span {
        start: passage.start + if at <= passage.start { added.size } else { 0 },
        end: passage.end + if at < passage.end { added.size } else { 0 },
      })

      expect passages_in(parse_lenient("{source[..at]}{added}{source[at..]}")) == expected
    }
  }
}

// Returns a position in the source, or else the start or end of a replacement, if the position
// leans on that end of one version's side, and the other version has something of just the other
// side.
fn Reader.swapped(self, in_source: Int, lean: Lean, origins: [Int], kept: [Int]) -> Int {
  for mark in @found.filter(mark => mark.kind == :replacement) {
    whole = mark.tokens[0].up_to(mark.tokens[2].end)
    own = origins.filter(at => is_within(whole, at))
    other = kept.filter(at => is_within(whole, at))
    if other.is_empty() or other.any(at => own.has(at)) { continue }
    if lean == :right and own.first() == in_source { return whole.start }
    if lean == :left and own.last() == in_source - 1 { return whole.end }
  }

  in_source
}

test "a position goes to where its neighbor is, or would be, or to that end of its replacement" (
  steps: Steps,
  lean: Lean,
) {
  source = source_of(steps, false)
  reader = read(source)
  document = parse_lenient(source)
  versions = [View.source, :original, :revised].map(
    view => (
      document.version(view),
      if view == :source { List.filled_by(source.size, at => Int(at)) } else { reader.kept(view) },
    )
  )

  for (from, origins) in versions {
    for (target, kept) in versions {
      for position in 0..=from.text.size {
        if not from.text.is_boundary(position) { continue }
        in_source = match lean {
          :left => if position == 0 { 0 } else { origins[position - 1] + 1 }
          :right => origins.get(position) else source.size
        }

        place = reader.swapped(in_source, lean, origins, kept)
        expect from.map_position(position, target, lean) == kept.count(at => at < place)
      }
    }
  }
}
