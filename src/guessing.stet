// Guesses what to avoid from how it happened: "fell off a ladder" gives "ladders".
import unicode

fn word_list(text: Str) -> List<Text> { text.words().map(word => "{word}") }

const indefinite = word_list("a an another")
const definite = word_list("the my his her their our your some")

const links = word_list("""
  about across after against and as at because before behind between but by down during for from in
  into near off on onto out over that then through to under up when which while whilst who with
  """)

// These say nothing about the cause, or end the name of it.
const fillers = word_list("""
  i he she we they it me him them was were is got had went fell fall hit ran broke bit threw gave
  came took won lost left slid fought caught struck met did again badly yesterday today last
  """)

// Nobody can be told to avoid these.
const body_parts = word_list("leg shin shinbone tibia bone foot feet ankle knee footing balance")

// Common culprits that take a plural even when they're given with no "a".
const countable = word_list("""
  ladder stair step stool chair horse pony dog cat goat bike bicycle motorbike motorcycle scooter
  skateboard ski sled trampoline roof tree curb kerb pothole car rug banana accident
  """)

// These end a phrase as a comma does. With no spaces, a short dash is part of a word.
const pauses: List<Text> = ["—", "…", " – ", " - "]

const odd_plurals: Map<Text, Text> = Map.of_pairs([
  ("child", "children"),
  ("person", "people"),
  ("man", "men"),
  ("woman", "women"),
  ("snowman", "snowmen"),
  ("mouse", "mice"),
  ("goose", "geese"),
  ("ox", "oxen"),
  ("sheep", "sheep"),
  ("deer", "deer"),
  ("moose", "moose"),
  ("fish", "fish"),
  ("shelf", "shelves"),
  ("leaf", "leaves"),
  ("calf", "calves"),
  ("wolf", "wolves"),
  ("potato", "potatoes"),
  ("tomato", "tomatoes"),
])

fn is_among(word: Str, list: [Text]) -> Bool { list.has(unicode.lower(word)) }

// Without the punctuation or emoji around it, which may leave nothing.
fn bare(word: Str) -> Str {
  unicode.trim_where(word, c => {
    unicode.is_punctuation_or_symbol(c) or unicode.is_default_ignorable(c)
  })
}

fn plural(noun: Str) -> Text {
  lower = unicode.lower(noun)
  if odd_plurals.get(lower) is some(odd) { return odd }
  if ["s", "x", "z", "ch", "sh"].any(ending => lower.ends_with(ending)) { return "{noun}es" }
  if noun.strip_suffix("y") is some(stem)
      and not ["a", "e", "o", "u"].any(vowel => stem.ends_with(vowel)) {
    return "{stem}ies"
  }

  "{noun}s"
}

// A run of words that may name a thing, and the "a" or "the" before it.
data Phrase { article: Text = "", words: List<Text> = [] }

// Where the first "of" is, as in "a flight of stairs".
fn Phrase.find_of(self) -> Int? { @words.find_where(word => unicode.lower(word) == "of") }

// "Tripped" is a verb, but "a parked car" and "a shed" are things.
fn Phrase.is_ended_by(self, word: Str) -> Bool {
  lower = unicode.lower(word)
  is_verb = lower.size > 5 and lower.ends_with("ed") and not lower.ends_with("eed")
  follows_article = not @article.is_empty() and @words.is_empty()
  if lower == "of" { return @words.is_empty() }
  is_among(word, links) or is_among(word, fillers) or (is_verb and not follows_article)
}

fn phrases(cause: Str) -> List<Phrase> {
  var text = "{cause}"
  for pause in pauses { text = text.replace(pause, ", ") }

  var found: List<Phrase> = [Phrase {}]
  for written in unicode.words(text) {
    word = written.trim_chars(ascii_set(".,;:!?()\""))
    edit current = found[found.size - 1]
    is_article = is_among(word, indefinite) or is_among(word, definite)
    if is_article and current.find_of() is none {
      found.push(Phrase { article: unicode.lower(word) })
    } else if is_among(word, body_parts) {
      current = Phrase {}
    } else if word.is_empty() or current.is_ended_by(word) {
      found.push(Phrase {})
    } else {
      current.words.push(word)
      if not written.ends_with(word) { found.push(Phrase {}) }
    }
  }

  found.filter(phrase => not phrase.words.is_empty())
}

fn Phrase.as_culprit(self) -> Text {
  if definite.has(@article) { return "the {@words.join(" ")}" }

  var words = copy @words
  before_of = @words[..@find_of() else @words.size]
  if before_of.find_last_where(word => not bare(word).is_empty()) is some(at) {
    noun = bare(@words[at])
    if indefinite.has(@article) or is_among(noun, countable) {
      words[at] = @words[at].replace(noun, plural(noun))
    }
  }

  words.join(" ")
}

// The first thing with an "a" or a "the", or else the first thing at all. If the cause names
// nothing, as in "fell over", the guess has to be general.
fn guess(cause: Str) -> Text {
  things = phrases(cause)
  thing = things.first_where(phrase => not phrase.article.is_empty())
    else things.first()
    else return "gravity"
  thing.as_culprit()
}

// A cause that's all in capitals is answered in capitals. In any other they may be initials, which
// take a small ending, as in "SUVs".
pub fn culprit_in(cause: Str) -> Text {
  lower = unicode.lower(cause)
  is_in_capitals = cause != lower and cause == unicode.upper(cause)
  if is_in_capitals { unicode.upper(guess(lower)) } else { guess(cause) }
}
