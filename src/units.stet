// The rows of a tester's table: how large each unit is, and the words for it.

import ./accuracy { Accuracy }

// A number as a label writes it, less its sign and marks. "1,234.50" has the whole digits "1234"
// and the decimals "50". Grammar goes by the digits and not the amount, as in "1 hour" but "1.0
// hours".
pub data Numeral { whole: Text, decimals: Text = "" }

// A word for a unit, and the numbers that it may follow.
pub data Form { word: Text, suits: fn(Numeral) -> Bool = is_any_number }

pub type Positive = Int where it >= 1

pub data Unit {
  size: Positive,  // The input that makes one of this unit, such as 3600 for an hour.
  forms: List<Form>,

  // The number that this unit must stay under, such as 48 for hours that run to two days. With
  // none, it must stay under the size of the next unit.
  limit: Positive? = none,

  // Takes the place of the scheme's accuracy, for labels that start with this unit.
  accuracy: Accuracy? = none,
}

// A unit whose word never changes, such as "KB". Use "" for a number that stands alone.
pub fn Unit.symbol(word: Str, size: Positive) -> Unit { Unit { size, forms: [Form { word }] } }

// A unit with an English singular, which follows "1" and no other number.
pub fn Unit.noun(singular: Str, plural: Str, size: Positive) -> Unit {
  Unit {
    size,
    forms: [Form { word: singular, suits: is_one }, Form { word: plural, suits: is_not_one }],
  }
}

pub fn Unit.has_word(self, word: Str) -> Bool {
  claim result == @is_called(word)

  @forms.any(form => form.word == word)
}

pub spec fn Unit.is_called(self, word: [u8]) -> Bool {
  any form in @forms { form.word == word }
}

fn is_any_number(_numeral: Numeral) -> Bool { true }
fn is_one(numeral: Numeral) -> Bool { numeral.whole.to_int() == 1 and numeral.decimals.is_empty() }
fn is_not_one(numeral: Numeral) -> Bool { not is_one(numeral) }
