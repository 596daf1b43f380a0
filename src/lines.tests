fn words_by_line(input: [u8]) -> List<Text> {
  var lines = List<Text>()
  each_line(input, (number, words) => {
    lines.push("{number}: {words.map(word => word.utf8_lossy()).join("|")}")
  })

  lines
}

test "each line's words are given without its comment, and a bad ending is refused" {
  expect words_by_line("\u{feff} a\t b#c\r\n\n # d\ne\u{c}f \n") == ["1: a|b", "4: e\u{c}f"]
  expect words_by_line("\u{feff}").is_empty()
  expect words_by_line("a\n# b\rc\n") fails BadEnding { line: 2, column: 4, problem: :lone_cr }
  expect words_by_line("a\nb\r") fails BadEnding { line: 2, column: 2, problem: :lone_cr }
  expect words_by_line("a\n\n ") fails BadEnding { line: 3, column: 2, problem: :cut_short }
}
