import ./spelling

fn times(made: Exercise, character: Char) -> Int { made.characters().count(it => it == character) }

test "groups have fifty characters, and every known one gets a turn" (seed: Int) {
  var rng = random.new(seed)
  known = "KMRSUAPTLO".char_list()
  made = of_groups(:groups, known, ['O'], edit rng)
  expect made.words.size == 10 and made.words.all(word => word.size == 5)
  expect Set.of(made.characters()) == Set.of(known) and times(made, 'O') >= 18
}

test "short groups have at most three characters" (seed: Int) {
  var rng = random.new(seed)
  made = of_groups(:short_groups, ['K', 'M'], ['M'], edit rng)
  expect made.characters().size == 50 and made.words.all(word => 1 <= word.size <= 3)
}

test "a drill is mostly the two characters, among others" (seed: Int) {
  var rng = random.new(seed)
  made = of_groups(:drill, "KMSH".char_list(), ['H', 'S'], edit rng)
  expect "KMSH".char_list().map(it => times(made, it)) == [5, 5, 20, 20]
}

test "relearning has ten groups of five, with exactly twenty of its character" (seed: Int) {
  var rng = random.new(seed)
  (known, counts) = each(("KM", [30, 20, 0, 0]), ("KMSH", [10, 20, 10, 10]))
  made = of_groups(:relearn, known.char_list(), ['M'], edit rng)
  expect made.words.size == 10 and made.words.all(word => word.size == 5)
  expect "KMSH".char_list().map(it => times(made, it)) == counts
  expect made.characters()[..20].any(it => it != 'M')
}

test "only words that can be spelled with the known characters are sent" (seed: Int) {
  var rng = random.new(seed)
  vocabulary: List<Text> = ["ARM", "MARK", "PARK", "SUM", "ASK", "RUM", "QRM"]
  made = of_words(vocabulary, "KMRSUA".char_list(), edit rng) else panic("there are five words")
  sent = Set.of(made.words.map(word => spelling.text_of(word)))
  expect sent == Set.of<Text>(["ARM", "MARK", "SUM", "ASK", "RUM"])
  expect 50 <= made.characters().size < 54
}

test "four words aren't enough, however often they're listed" {
  var rng = random.new(1)
  expect of_words(["ARM", "MARK", "ASK", "SUM", "ARM", "PARK"], "KMRSUA".char_list(), edit rng)
    is none
}
