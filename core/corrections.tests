fn worded(side: Side, lines: Int, columns: Int) -> Text {
  Correction { side, lines, columns }.text()
}

test worded {
  :source, -1, 0              => "move the source positions 1 line up"
  :output, 0, -2              => "move the output positions 2 columns left"
  :source, 3, -1              => "move the source positions 3 lines down and 1 column left"
  :output, Int.min_value(), 0 => "move the output positions 9223372036854775808 lines up"
}
