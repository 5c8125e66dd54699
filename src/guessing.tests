const known_causes: List<(Text, Text)> = [
  ("fell off a ladder", "ladders"),
  ("Fell off a ladder while painting the shed.", "ladders"),
  ("ladder", "ladders"),
  ("ladders", "ladders"),
  ("skiing", "skiing"),
  ("car accident", "car accidents"),
  ("skiing accident", "skiing accidents"),
  ("a skiing accident", "skiing accidents"),
  ("broke her leg skiing in Austria", "skiing"),
  ("playing football", "playing football"),
  ("slipped on black ice", "black ice"),
  ("tripped over my cat", "the cat"),
  ("fell down the stairs, twice", "the stairs"),
  ("fell down a flight of stairs", "flights of stairs"),
  ("fell off the back of a lorry", "the back of a lorry"),
  ("fell out of a tree", "trees"),
  ("a horse kicked him", "horses"),
  ("cycled into a parked car", "parked cars"),
  ("hit by a bus", "buses"),
  ("chased by a goose", "geese"),
  ("jumped off a balcony", "balconies"),
  ("an argument with a donkey", "arguments"),
  ("danced with Kevin", "Kevin"),
  ("fell over", "gravity"),
  ("梯子", "梯子"),
]

test "finds the culprit" {
  for (cause, expected) in known_causes { expect culprit_in(cause) == expected }
}

test "there is always something to avoid" (cause: Text) {
  expect not unicode.trim(culprit_in(cause)).is_empty()
}

test "an accident is counted wherever a ladder would be" {
  opening = each("", "had ", "broke her leg in ", "fell over, ")
  article = each("", "a ", "another ", "the ", "my ")
  kind = each("", "car ", "skiing ", "freak DIY ")
  ending = each("", "s", ".", " at work", " of sorts", " with a goat")
  with_ladder = culprit_in("{opening}{article}{kind}ladder{ending}")
  expect culprit_in("{opening}{article}{kind}accident{ending}")
    == with_ladder.replace("ladder", "accident")
}

test "the plural goes on the word, and not on the punctuation after it" {
  (cause, expected) = each(
    ("fell off a ladder 😭", "ladders 😭"),
    ("fell off a ladder - again", "ladders"),
    ("fell off a ladder—again", "ladders"),
    ("fell off a ladder…", "ladders"),
    ("fell off a “ladder”", "“ladders”"),
    ("fell off a “safe” ladder ⛷️", "“safe” ladders ⛷️"),
    ("fell off a 6–8 ft step-ladder", "6–8 ft step-ladders"),
    ("fell off a 'ladder'", "'ladders'"),
  )

  expect culprit_in(cause) == expected
}

fn bare_words(text: Str) -> List<Text> {
  unicode
    .split_where(text, c => not unicode.is_letter(c))
    .filter(word => not word.is_empty())
    .map(word => "{word}")
}

test "no punctuation or symbol after a cause changes the words of its guess" {
  cause = each("fell off a ladder", "ladder", "hit by a bus", "chased by a goose", "a bag of ice")
  space = each("", " ")
  expected = bare_words(culprit_in(cause))
  for code in u32(0)..0x20000 {
    if Char.of(code) is some(mark) and unicode.is_punctuation_or_symbol(mark) {
      expect (mark, bare_words(culprit_in("{cause}{space}{mark}"))) == (mark, expected)
    }
  }
}

test "no quotes or brackets around a thing change the words of its guess" {
  (open, close) = each(("\"", "\""), ("'", "'"), ("“", "”"), ("‘", "’"), ("[", "]"), ("*", "*"))
  (opening, thing) = (each("", "hit by a "), each("ladder", "bus", "goose", "parked pony"))
  expect bare_words(culprit_in("{opening}{open}{thing}{close}"))
    == bare_words(culprit_in("{opening}{thing}"))
}

test "capitals don't spoil the plural" {
  (cause, expected) = each(
    ("FELL OFF A LADDER", "LADDERS"),
    ("FELL OFF A PONY", "PONIES"),
    ("Fell Down A Flight Of Stairs", "Flights Of Stairs"),
    ("hit by an SUV", "SUVs"),
  )

  expect culprit_in(cause) == expected
}

test "whichever words have a capital, the guess has the same words" (are_capital: [Bool; 12]) {
  for (cause, expected) in known_causes {
    var words = word_list(cause)
    for index, edit word in words {
      first = word.first_bytes(1)
      if are_capital[index] { word = "{first.upper_ascii()}{word[first.size..]}" }
    }

    expect unicode.lower(culprit_in(words.join(" "))) == unicode.lower(expected)
  }
}

// Every word that the guess knows, and some that it can only tell by their endings.
const vocabulary = indefinite
  + definite
  + links
  + fillers
  + body_parts
  + countable
  + odd_plurals.keys()
  + word_list("of of of bus box tripped parked speed donkey ice ladder,")

test "a cause in capitals gets the same guess, in capitals" (first: u8, rest: List<u8>) {
  cause = ([first] + rest).map(pick => vocabulary[Int(pick) % vocabulary.size]).join(" ")
  expect culprit_in(unicode.upper(cause)) == unicode.upper(culprit_in(cause))
}
