// Tries reviewers who write in any script, without repeating the rule for names.

import reviewmarks { Edit, Span, parse }
import unicode

// Names such as O'Brien, O’Brien, 阿沛·阿旺晋美 and ジョン・スミス have punctuation in them.
const name_punctuation = "_-.+@'’·・"

test "no space, punctuation or symbol makes a reply vanish into a name" {
  for code in 0..0x20000 {
    c = Char.of(u32(code)) else continue
    if not c.is_space() and not unicode.is_punctuation_or_symbol(c) { continue }
    if name_punctuation.contains("{c}") { continue }

    document = parse("\{++a++}\{>>@bob{c}no<<}")
    expect document.marks()[0].author is none
    expect document.marks()[1].body is :comment(words, _) and document.quote(words).ends_with("no")
  }
}

test "a name in any script signs a mark, with any space around it" {
  name = each(
    "zoë",
    "zoe\u{308}",
    "O’Brien",
    "李明",
    "阿沛·阿旺晋美",
    "ジョン・スミス",
    "प्रिया",
    "علی\u{200c}رضا",
    "Иван٢",
  )

  space = each("", " ", "\u{a0}", "\u{202f}", "\u{3000}")
  document = parse("\{++a++}{space}\{>>{space}@{name}{space}<<}")
  expect document.marks().size == 1 and document.marks()[0].author == name
}

test "a name can have the keyboard's apostrophe" {
  document = parse(`{--a--}{++b++}{>>@o'brien<<}{>>@d'arc: it's fine<<}{>>@bob's idea<<}`)
  expect document.marks().map(mark => mark.author else "-") == ["o'brien", "o'brien", "d'arc", "-"]
  expect document.marks()[2].body is :comment(words, _) and document.quote(words) == "it's fine"
  expect document.marks()[3].body is :comment(words, _) and document.quote(words) == "@bob's idea"
}

test "so can the name that marks are made in" {
  made = parse("a").annotate("o'brien", [:edit(Edit { span: Span.empty_at(1), text: "b" })])
  expect made.document.source == `a{++b++}{>>@o'brien<<}`
}

test "any punctuation that names have, anywhere in one, is kept as typed by each use of a name" {
  c = each(name_punctuation.char_list())
  name = each("{c}t", "o{c}Brien", "zoë{c}", "李{c}{c}明")
  var document = parse("\{--a--}\{++b++}\{>>@{name}<<}\{>>@{name}: c<<}")
  expect document.marks().map(mark => mark.author) == [name, name, name]

  // The deletion's signature is written by the package, and so are the new mark's and its reason's.
  document.settle(1, :accept)
  made = document.annotate(name, [:edit(Edit { span: Span.empty_at(1), text: "d", reason: "e" })])
  expect made.document.marks().map(mark => mark.author) == [name, name, name]
}
