// Makes up the text of an exercise from the characters that a learner knows.
import random { Rng }

// At this length, the pass mark allows five mistakes.
const length = 50

// With fewer words than this, a learner would recognize them without copying them.
const min_vocabulary = 5

// Random groups are all one size. In a drill, most of the characters are the two being confused.
pub table Style | group_size: Size | focus_count: Size {
  groups        | 5                | 15
  short_groups  | 3                | 15
  drill         | 5                | 30
  relearn       | 5                | 20
}

pub type Kind = random(Style) | words

// `focus` has the characters that it dwells on.
pub data Exercise { kind: Kind, focus: List<Char>, words: List<List<Char>> }

pub fn Kind.label(self) -> Text {
  if self is :random(style) { style.name } else { "words" }
}

pub fn Exercise.characters(self) -> List<Char> { @words.flat_map(word => word) }

pub fn Exercise.reteaches(self, character: Char) -> Bool {
  @kind is :random(:drill | :relearn) and @focus.has(character)
}

pub spec fn Exercise.uses_only(self, known: [Char]) -> Bool {
  (every character in @focus { known.has(character) }) and every word in @words {
    every character in word { known.has(character) }
  }
}

// The characters are dealt, and not drawn one by one, so that the focus always gets its share.
pub fn of_groups(style: Style, known: [Char], focus: [Char], edit rng: Rng) -> Exercise {
  require not known.is_empty() and not focus.is_empty()
  claim if focus.all(character => known.has(character)) { result.uses_only(known) }

  // A character that's being relearned gets exactly its share.
  others = known.filter(character => style is not :relearn or not focus.has(character))
  var characters = deal(focus, style.focus_count, edit rng)
  characters.append(deal(others, length - style.focus_count, edit rng))
  rng.shuffle(edit characters)
  words = characters.chunks(style.group_size).map(group => copy group)
  Exercise { kind: :random(style), focus, words }
}

// Returns none if too few of the words can be spelled with the known characters.
pub fn of_words(vocabulary: [Text], known: [Char], edit rng: Rng) -> Exercise? {
  claim if result is some(made) { made.uses_only(known) }

  known_set = Set.of(known)
  usable = vocabulary.filter(word => word.char_list().all(character => known_set.has(character)))
  distinct = Set.of(usable).keys()
  if distinct.size < min_vocabulary { return none }
  var words = List<List<Char>>()
  for word in deal(distinct, length, edit rng) {
    if words.sum(earlier => earlier.size) >= length { break }
    words.push(word.char_list())
  }

  Exercise { kind: :words, focus: [], words }
}

// Deals `count` items from shuffled packs, so that none comes again until all have had a turn.
fn deal<T: Copy + Equal>(items: [T], count: Size, edit rng: Rng) -> List<T> {
  require not items.is_empty()
  claim every item in result { items.has(item) }

  var dealt = List<T>()
  while dealt.size < count {
    var pack = copy items
    rng.shuffle(edit pack)
    dealt.extend(pack.first_items(count - dealt.size))
  }

  dealt
}
