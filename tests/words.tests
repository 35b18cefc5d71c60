// Draws a scheme's words and separators from so few characters that they often run into each other.

import labelcheck { BadScheme, Quantity, Scheme }

table Piece | text: Str {
  nothing   | ""
  letter    | "m"
  comma     | ","
  space     | " "
  no_break  | "\u{a0}"
  narrow    | "\u{202f}"
}

type Drawn = [Piece; 2]

fn joined(drawn: Drawn) -> Text { drawn[0].text + drawn[1].text }

// All that may stand between a number of this word's unit and what comes next.
fn tails(word: Str, endings: [Text]) -> List<Text> {
  ["", " ", "\u{a0}", "\u{202f}"].flat_map(space => endings.map(ending => space + word + ending))
}

test "a scheme's labels read back, unless it's refused for having one that could mean two things" (
  drawn_words: [Drawn; 3],
  drawn_separators: [Drawn; 2],
) {
  words = drawn_words.map(joined)
  scheme = Scheme {
    ..Scheme.powers(10, words.map(word => word[..])),
    separators: drawn_separators.map(joined),
  }

  scheme.validate() catch BadScheme(_) {
    spellings = words.flat_map(word => Set.of(tails(word, scheme.separators + [""])).keys())
    expect Set.of(spellings).size < spellings.size
    return
  }

  for rank, word in words {
    amount = 2 * 10.pow(rank)
    for tail in tails(word, [""]) {
      expect labelcheck.read_label(scheme, "2{tail}") == Quantity.from_int(amount)
    }

    for tail in tails(word, scheme.separators) {
      // No part follows the smallest unit, and digits with at most a mark between them are one
      // number.
      if rank == 0 or tail is "" | "," { continue }
      expect labelcheck.read_label(scheme, "2{tail}3{words[0]}") == Quantity.from_int(amount + 3)
    }
  }
}
