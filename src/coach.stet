// Decides what a learner does next.
import ./attempt { Attempt }
import ./course { Course, first_lesson_size }
import ./hearings { Hearings }
import ./morse { Pace, slowest_wpm }
import ./diagnosis

// A pair is drilled once it has been confused this often, in this many of the latest copies.
const confusions_to_drill = 3
const copies_to_look_back = 5

// `characters` has those that the learner has been introduced to, oldest first. It's the learner's
// own list, so editing a course's teaching order can't bring in a character unannounced.
pub data Level {
  characters: List<Char>,
  pace: Pace,
  is_tightened_since_new_character: Bool = false,
} where characters.size >= first_lesson_size

pub fn first_level(taught: Course) -> Level {
  Level { characters: taught.teaching_order[..first_lesson_size], pace: taught.first_pace }
}

// Two characters that are confused, in either direction.
pub data Pair { first: Char, second: Char } where first <= second

pub fn Pair.characters(self) -> List<Char> { [@first, @second] }

pub type Step =
  | add_character(Char)
  | tighten_spacing
  | widen_spacing
  | drill(Pair)
  | relearn(Char)
  | repeat
  | resume  // Back to ordinary groups, after passing a drill, a relearning or short groups.
  | review  // There's nothing left to add or tighten.

// `recent` has the learner's latest copies, and ends with the one that was just marked. That
// one is already in `heard`.
pub fn next_step(level: Level, teaching_order: [Char], recent: [Attempt], heard: Hearings) -> Step {
  require not recent.is_empty()
  claim if result is :add_character(_) | :tighten_spacing { recent[recent.size - 1].is_passed() }
  claim if result is :add_character(new) {
    teaching_order.has(new) and not level.characters.has(new)
  }

  claim if result is :drill(pair) {
    level.characters.has(pair.first) and level.characters.has(pair.second)
  }

  claim if result is :relearn(shaky) { level.characters.has(shaky) and heard.is_shaky(shaky) }
  claim if heard.has_shaky(level.characters) {
    result is not :add_character(_) | :tighten_spacing | :review
  }

  // Nothing in a lost run counts toward a drill, and falling behind only ever slows things down.
  claim if result is :drill(pair) { times_confused(recent.last_items(5), pair) >= 3 }
  claim if recent[recent.size - 1].fell_behind(heard.shakiest(level.characters)) {
    result is :widen_spacing | :repeat
  }

  claim if recent[recent.size - 1].mistakes_are_skips_of_one_character() {
    result is not :widen_spacing
  }

  claim level.allows(result)

  latest = recent[recent.size - 1]
  shakiest = heard.shakiest(level.characters)
  if latest.fell_behind(shakiest) {
    return if level.allows(:widen_spacing) { :widen_spacing } else { :repeat }
  }

  if pair_to_drill(level, recent) is some(pair) { return :drill(pair) }
  if shakiest is some(shaky) { return :relearn(shaky) }
  if not latest.is_passed() { return :repeat }
  if latest.exercise.kind is :random(:drill | :relearn | :short_groups) { return :resume }
  promotion(level, teaching_order, kept_up: latest.diagnosis().lost_runs.is_empty())
}

// Spacing and new characters take turns, but spacing waits for a copy that has no lost run.
fn promotion(level: Level, teaching_order: [Char], kept_up: Bool) -> Step {
  can_tighten = kept_up and level.allows(:tighten_spacing)
  if can_tighten and not level.is_tightened_since_new_character { return :tighten_spacing }
  if teaching_order.first_where(each => not level.characters.has(each)) is some(new) {
    return :add_character(new)
  }

  if can_tighten { return :tighten_spacing }
  if level.allows(:tighten_spacing) { :repeat } else { :review }
}

// A learner may type a character that they haven't been introduced to. That can't be drilled.
fn pair_to_drill(level: Level, recent: [Attempt]) -> Pair? {
  claim if result is some(pair) {
    level.characters.has(pair.first) and level.characters.has(pair.second)
  }

  claim if result is some(pair) { times_confused(recent.last_items(5), pair) >= 3 }

  due = open_confusions(recent).entry_list().filter(entry => {
    entry.value >= confusions_to_drill
      and level.characters.has(entry.key.first)
      and level.characters.has(entry.key.second)
  })

  due.max_by(entry => entry.value)?.key
}

// Counts each pair's recent confusions, since the learner last passed a drill of it.
fn open_confusions(recent: [Attempt]) -> Map<Pair, Int> {
  claim every pair, times in result { times <= times_confused(recent.last_items(5), pair) }

  latest = recent.last_items(copies_to_look_back)
  var counts = Map<Pair, Int>()
  for done, copied in latest {
    invariant every pair: Pair {
      (counts.get(pair) else 0) <= times_confused(latest[..done], pair)
    }

    confusions = copied.diagnosis().confusions
    for at, confusion in confusions {
      invariant every pair: Pair {
        (counts.get(pair) else 0)
          <= times_confused(latest[..done], pair) + confusions[..at].count(it => pair.covers(it))
      }

      (sent, typed) = (confusion.sent, confusion.typed)
      counts.increment(Pair { first: min(sent, typed), second: max(sent, typed) })
    }

    if copied.exercise.kind is :random(:drill) and copied.is_passed() {
      counts.retain((pair, _) => pair.characters() != copied.exercise.focus)
    }
  }

  counts
}

spec fn times_confused(copies: [Attempt], pair: Pair) -> Int {
  copies.sum(copied => diagnosis.confusions_of(copied.marks).count(it => pair.covers(it)))
}

spec fn Pair.covers(self, confusion: diagnosis.Confusion) -> Bool {
  (confusion.sent == @first and confusion.typed == @second)
    or (confusion.sent == @second and confusion.typed == @first)
}

pub fn Level.allows(self, step: Step) -> Bool {
  match step {
    :tighten_spacing => @pace.effective_wpm < @pace.character_wpm
    :widen_spacing => @pace.effective_wpm > slowest_wpm
    :add_character(_) | :drill(_) | :relearn(_) | :repeat | :resume | :review => true
  }
}

pub fn Level.apply(edit self, step: Step) {
  require @allows(step)
  claim @is_faster_than(old self) == (step is :tighten_spacing)
  claim not (@is_faster_than(old self) and @characters.size > (old @characters).size)
  claim @characters
    == if step is :add_character(new) { old @characters + [new] } else { old @characters }

  match step {
    :add_character(new) => {
      @characters.push(new)
      @is_tightened_since_new_character = false
    }
    :tighten_spacing => {
      @pace.effective_wpm += 1
      @is_tightened_since_new_character = true
    }
    :widen_spacing => @pace.effective_wpm -= 1
    :drill(_) | :relearn(_) | :repeat | :resume | :review => {}
  }
}

pub fn Level.is_faster_than(self, other: Level) -> Bool {
  @pace.character_wpm > other.pace.character_wpm or @pace.effective_wpm > other.pace.effective_wpm
}
