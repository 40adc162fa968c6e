# reviewmarks
A package that parses review marks in plain text, such as `{++added++}` and `{--removed--}`, and
lets a caller accept or reject each one.
