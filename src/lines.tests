test "a line is split into its indent, its words and its comment" {
  line = Line("\t mount  roof\{ # 2 bolts, 1 nut }\r\n")
  expect line.indent == "\t "
  expect line.word_texts() == ["mount", "roof", "\{"]
  expect line.comment() == "# 2 bolts, 1 nut }"
}

test "a line with no words is blank or a comment" {
  expect Line("  \r\n").is_blank() and not Line("  \r\n").is_comment()
  expect Line("  # é\n").is_comment() and not Line("  # é\n").is_blank()
  expect not Line("} # end").is_comment() and not Line("}").is_blank()
}

test "any line prints as it was read" (raw: Text) { expect Line(raw).text() == raw }
