// Shows markup in [brackets], comments in (parentheses), separators as |, and faulty tokens after
// !.
fn outline(text: Str) -> Text {
  cut(text)
    .map(piece => {
      typed = piece.span.text_in(text)
      match piece.role {
        :text | :unused(_) => "{typed}"
        :markup(_) => "[{typed}]"
        :comment => "({typed})"
        :separator => "|"
        :faulty(_, _) => "!{typed}"
      }
    })
    .join("")
}

fn faults(text: Str) -> List<Fault> {
  cut(text).filter_map(piece => if piece.role is :faulty(_, fault) { some(fault) } else { none })
}

test "each kind of mark is found" {
  expect outline(`a{++b++}{--é--}`) == `a[{++]b[++}][{--]é[--}]`
  expect outline(`{~~a~>b~~}{==c==}{>>d<<}`) == `[{~~]a[~>]b[~~}][{==]c[==}]({>>d<<})`
  expect outline(`{++++}{~~~>~~}{>><<}`) == `[{++][++}][{~~][~>][~~}]|`
}

test "marks nest, and an arrow belongs to the replacement that it's directly in" {
  expect outline(`{++a{++b++}++}`) == `[{++]a[{++]b[++}][++}]`
  expect outline(`{~~{++a~>b++}~>c~~} ~>`) == `[{~~][{++]a~>b[++}][~>]c[~~}] ~>`
}

test "tokens mean nothing inside a comment" {
  expect outline(`{++a{>>try ++} or {>>b<<}<<}++}`) == `[{++]a({>>try ++} or {>>b<<}<<})[++}]`
}

test "an unclosed mark doesn't take the closer of a later one" {
  expect outline(`{--a {--b--}`) == `!{--a [{--]b[--}]`
  expect outline(`{>>a {>>b<<}`) == `!{>>a ({>>b<<})`
  expect outline(`{--a {++b--}`) == `!{--a !{++b!--}`
  expect outline(`{--a {--}`) == `!{--a !{--}`
  expect faults(`{--a {++b--}`)
    == [:unclosed(:deletion), :unclosed(:insertion), :stray_closer(:deletion)]
}

test "a replacement needs exactly one arrow" {
  expect faults(`{~~a~~}`) == [:missing_arrow]
  expect faults(`{~~a~>b~>c~~}`) == [:several_arrows]
  expect outline(`{++{~~a~>b~>c~~}++}`) == `[{++]!{~~a~>b~>c~~}[++}]`
}
