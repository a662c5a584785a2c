// Why a refusal's lines can be told apart by how they begin.
part of report

spec fn is_about_passage(line: [u8]) -> Bool {
  line.starts_with("there's nowhere to turn in")
    or line.starts_with("Movement: ")
    or line.starts_with("No turn ")
    or line.starts_with("The ")
    or line.starts_with("A turn ")
}

// No other line can be taken for one that names a dead end, or that blames "new-page".
proof fn causes_stand_out() {
  claim every line: List<u8> {
    if is_about_passage(line) {
      not line.starts_with("There's time to turn ") and not line.starts_with("Without")
    }
  } by {
    // Their first letters differ, or else their fourth.
    prove line[0] != 'W' and (line[0] != 'T' or line[3] == ' ')
  }

  claim not "Without \"new-page\", there would be a layout.".starts_with("There's time to turn ")
  claim not "Only the rest before a turn is counted.".starts_with("There's time to turn ")
}
