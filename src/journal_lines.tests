fn line_and_rest(text: Str) -> (Text, Text) {
  (line, rest) = cut_line(text.bytes)
  (line.utf8_lossy(), rest.utf8_lossy())
}

test line_and_rest {
  "a\nb\n" => ("a", "b\n")
  "a\n"    => ("a", "")
  "a"      => ("a", "")
  "a\0"    => ("a", "\0")
  "a\0\n"  => ("a\0", "")
  "\0"     => ("", "\0")
  ""       => ("", "")
}
