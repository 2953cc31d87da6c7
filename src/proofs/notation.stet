// These lemmas give the values of the decimals and fractions that the program writes.
part of notation

pub proof fn value_of_decimal(whole: Int, decimals: [u8]) {
  require whole >= 0, is_digits(decimals)
  claim value(decimal(whole) + "." + decimals)
    == Rational {
      numerator: value_of_digits(decimals, 10),
      denominator: 10.power(decimals.size),
    }.plus(whole)

  one_word(decimal(whole) + "." + decimals)
  cuts_after(decimal(whole), '.', decimals)
}

pub proof fn value_of_ratio(whole: Int, above: Int, below: Int) {
  require whole >= 0, above >= 0, below > 0

  spec ratio = decimal(above) + "/" + decimal(below)
  spec part = Rational { numerator: above, denominator: below }
  claim value(ratio) == part
  claim value(decimal(whole) + " " + ratio) == part.plus(whole)

  cuts_after(decimal(above), '/', decimal(below))
  one_word(ratio)
}

proof fn cuts_after(digits: [u8], mark: u8, rest: [u8]) {
  require is_digits(digits), mark < '0'
  claim (digits + [mark] + rest).cut(mark) == (digits, some(rest))
}

spec fn is_word(text: [u8]) -> Bool {
  text.size > 0 and every byte in text { byte > ' ' }
}

proof fn one_word(word: [u8]) {
  require is_word(word)
  claim word.word_list() == [word]
}
