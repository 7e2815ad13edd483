part of ascii_grid

proof fn words_split_at_a_space(a: [u8], b: [u8]) {
  require b.size == 0 or b[0].is_space()
  claim (a + b).word_list() == a.word_list() + b.word_list()
}

proof fn words_of_first_line(text: [u8]) {
  line = text.cut('\n').0
  after = text.cut('\n').1
  claim text.word_list() == line.word_list() + (after else []).word_list()

  words_split_at_a_space(line, text[line.size..])
}

// Where a cell is once the rows are in the opposite order.
spec fn flipped(index: Int, columns: Side, size: Int) -> Int {
  size - (index / columns + 1) * columns + index % columns
}

proof fn cell_is_in_the_body(words: [List<u8>], body: [List<u8>], frame: Frame, index: Int) {
  require body.size == frame.columns * frame.rows,
    body.size <= words.size,
    words[words.size - body.size..] == body
  require 0 <= flipped(index, frame.columns, body.size) < body.size
  claim identical(
    value_at(words, frame, index),
    value_of(body[flipped(index, frame.columns, body.size)], no_data_in(header_of(words, frame))),
  )
}
