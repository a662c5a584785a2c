// What the words of a part file mean, for the claims. It follows README.md, and gives a meaning of
// no interest to a file that has a mistake. None of this runs.
import ./ratio { Ratio }

type Number = Decimal(3)

// The words of a line, up to any comment.
pub spec fn words_of(line: [u8]) -> List<List<u8>> { line.cut('#').0.word_list() }

pub spec fn thousandths_of(word: [u8]) -> Int {
  if not is_utf8(word) { return 0 }
  number = Number.read(word) else return 0
  number.units
}

pub spec fn percentage_of(word: [u8]) -> Int {
  if word.ends_with("%") { thousandths_of(word[..word.size - 1]) } else { 0 }
}

pub spec fn whole_of(word: [u8]) -> Int { value_of_digits(word, 10) }

pub spec fn beats_of(word: [u8]) -> Ratio {
  if word.cut('/') is (above, some(below)) {
    Ratio { numerator: whole_of(above), denominator: whole_of(below) }
  } else {
    Ratio { numerator: thousandths_of(word), denominator: 1000 }
  }
}
