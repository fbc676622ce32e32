import ./diagnosis { Diagnosis }
import ./morse
import ./samples { FirstLetter, characters_of, koch_course, tally }
import ./spelling

fn five_letter_course() -> Course {
  alphabet: Map<Text, morse.Code> =
    Map.of_pairs([("K", "-.-"), ("M", "--"), ("R", ".-."), ("S", "..."), ("H", "....")])
  course.Draft {
    title: "Five letters",
    alphabet,
    teaching_order: "KMRSH",
    effective_wpm: 16,
  }.to_course()
}

const words: List<Text> = ["KM", "MK", "KK", "MM", "KMK", "MRS", "SHH"]

fn Enrolment.text(self) -> Text { spelling.text_of(@exercise.characters()) }

// Sends a copy of the open exercise, and returns the step that follows.
fn Enrolment.answer(
  edit self,
  typed: Str,
  edit rng: Rng,
  taught: Course = five_letter_course(),
) -> Step {
  @submit(typed, taught, () => words, "next", Moment.epoch(), edit rng).step
}

fn Enrolment.last_diagnosis(self) -> Diagnosis { @recent[@recent.size - 1].diagnosis() }

// Returns a learner who has every character, at full speed.
fn graduate(edit rng: Rng) -> Enrolment {
  var enrolled = Enrolment(five_letter_course(), "first", edit rng)
  for _ in 0..7 { _ = enrolled.answer(enrolled.text(), edit rng) }
  enrolled
}

test "a character that keeps being dropped is relearned, and then practiced beside the newest" {
  var rng = random.new(1), enrolled = Enrolment(five_letter_course(), "first", edit rng)
  for _ in 0..2 { _ = enrolled.answer(enrolled.text(), edit rng) }
  expect enrolled.exercise.focus == ['R']
  for _ in 0..3 {
    expect enrolled.answer(enrolled.text().replace("K", "*"), edit rng) == :relearn('K')
  }

  expect enrolled.answer(enrolled.text(), edit rng) == :resume
  expect enrolled.exercise.focus == ['K', 'R']
}

test "someone who never gets one character is taught it again, and is never slowed down" (
  seed: Int,
) {
  var rng = random.new(seed), enrolled = graduate(edit rng)
  skip = each("", "*")
  for _ in 0..10 {
    _ = enrolled.answer(enrolled.text().replace("S", skip), edit rng)
  }

  expect enrolled.exercise.kind == :random(:relearn) and enrolled.exercise.focus == ['S']
  expect enrolled.level.pace.effective_wpm == 20
}

test "at the slowest speed, falling behind brings short groups even if a character is shaky" {
  var rng = random.new(1), enrolled = graduate(edit rng)
  for _ in 0..3 {
    _ = enrolled.answer(enrolled.text().replace("S", ""), edit rng)
  }

  for _ in 0..17 { expect enrolled.answer("", edit rng) == :widen_spacing }
  expect enrolled.answer("", edit rng) == :repeat and enrolled.hearings.is_shaky('S')
  expect enrolled.exercise.kind == :random(:short_groups)
}

test "a finished course alternates words with groups, and keeps the last twenty copies" {
  var rng = random.new(1), enrolled = graduate(edit rng)
  for _ in 0..15 {
    was_words = enrolled.exercise.kind is :words
    expect enrolled.answer(enrolled.text(), edit rng) == :review
    expect (enrolled.exercise.kind is :words) != was_words
  }

  expect enrolled.copy_count == 22 and enrolled.recent.size == 20
}

const line_a: Str = "KMKMM KKKMM MKMKM KKKKM KKKMM MKMKM KKMMM KKMMM MMKKK KMKMM"
const line_b: Str = "KKKKM MKMMM KMMKM MKKKK KMKKM KMMMK KMMMK KKMMM KKKMM MMKMK"

// A new learner in the Koch course.
fn beginner() -> Enrolment {
  var rng = random.new(1)
  Enrolment(koch_course(), "first", edit rng)
}

// A beginner's answer, supposing that the open exercise was `line`.
fn Enrolment.answer_to(edit self, line: Str, typed: Str) -> Step {
  var rng = random.new(1)
  @exercise.words = line.words().map(word => word.char_list())
  @answer(typed, edit rng, koch_course())
}

test "a beginner who loses the end of every group is slowed down, and no character is blamed" {
  var enrolled = beginner()
  step = enrolled.answer_to(line_a, "KMK** KKK** MKM** KKK** KKK** MKM** KKM** KKM** MMK** KMK**")
  found = enrolled.last_diagnosis()
  expect found.mistakes() == 20 and found.skipped.is_empty()
  expect found.lost_runs.map(run => run.mistakes) == List.filled(10, 2)
  expect enrolled.hearings.shaky(['K', 'M']).is_empty()
  expect step == :widen_spacing and enrolled.level.pace.effective_wpm == 7
}

test "a beginner who stops halfway, with one slip, is slowed down, and no character is blamed" {
  var enrolled = beginner()
  step = enrolled.answer_to(line_a, "KMKMM MKKMM MKMKM KKKKM KKKMM")
  found = enrolled.last_diagnosis()
  expect found.mistakes() == 25 and found.lost() == 25 and found.lost_runs.size == 4
  expect enrolled.hearings.missed('K') == 0 and enrolled.hearings.missed('M') == 0
  expect step == :widen_spacing and enrolled.level.pace.effective_wpm == 7
}

type Letters = List<FirstLetter> where 2 <= it.size <= 5
data Group { caught: Letters, lost: Letters }
type Groups = List<Group> where it.size <= 6

fn spelled(letters: [FirstLetter]) -> Text { spelling.text_of(characters_of(letters)) }

// One of the runs has both characters, so the copy can't be put down to trouble with either.
test "whichever runs a beginner loses, each is found, and none counts against a character" (
  before: Groups,
  after: Groups,
) {
  groups = before + [Group { caught: [:k, :m], lost: [:m, :k] }] + after
  line = groups.map(group => spelled(group.caught + group.lost)).join(" ")
  typed = groups.map(group => spelled(group.caught) + "*".repeat(group.lost.size)).join(" ")
  var enrolled = beginner()
  step = enrolled.answer_to(line, typed)
  expect enrolled.hearings.missed('K') == 0 and enrolled.hearings.missed('M') == 0
  expect enrolled.last_diagnosis().lost_runs.map(run => spelling.text_of(run.characters))
    == groups.map(group => spelled(group.lost))
  expect step == :widen_spacing
}

test "a beginner who skips only K has no lost run, and relearns it at the same speed" {
  var enrolled = beginner()
  step = enrolled.answer_to(line_a, line_a.replace("K", "*"))
  expect enrolled.last_diagnosis().lost_runs.is_empty()
  expect enrolled.hearings.heard('K') == 20 and enrolled.hearings.missed('K') == 20
  expect step == :relearn('K') and enrolled.level.pace.effective_wpm == 8
}

fn shaky_on_k() -> Enrolment {
  var enrolled = beginner()
  _ = enrolled.answer_to(line_a, line_a.replace("K", "*"))
  enrolled
}

test "having K and M the wrong way round doesn't clear a shaky K" {
  var enrolled = shaky_on_k()
  step = enrolled.answer_to(line_b, "MMMMK KMKKK MKKMK KMMMM MKMMK MKKKM MKKKM MMKKK MMMKK KKMKM")
  found = enrolled.last_diagnosis()
  expect found.mistakes() == 18 and found.extra.size == 5
  expect tally(enrolled.hearings, 'K') == (20, 20) and tally(enrolled.hearings, 'M') == (20, 4)
  expect step is :drill(_)
}

test "typing far too much doesn't clear a shaky K" {
  var enrolled = shaky_on_k()
  expect enrolled.answer_to(line_b, "KM".repeat(50)) == :relearn('K')
  expect tally(enrolled.hearings, 'K') == (20, 20)
}

test "a shaky K is cleared by a pass with an extra character, or a failure with none" {
  var rng = random.new(1), enrolled = shaky_on_k()
  (typed, step) = each(
    (enrolled.text() + "Z", Step.resume),
    (enrolled.text().replace("M", "*"), Step.relearn('M')),
  )
  expect enrolled.answer(typed, edit rng, koch_course()) == step
    and tally(enrolled.hearings, 'K') == (20, 0)
}

// What the upgrade makes of this enrolment, if it was saved without `has_new_character`.
fn Enrolment.is_upgraded_as_it_is(self) -> Bool {
  saved = EnrolmentV2 {
    level: @level,
    exercise_id: @exercise_id,
    exercise: @exercise,
    recent: @recent,
    copy_count: @copy_count,
    hearings: @hearings,
  }

  Enrolment.upgrade(saved) == self
}

type Habit =
  | perfect
  | blank
  | stops_halfway
  | confuses_k_with_m
  | types_h_for_k
  | anything(Text)
  | chooses(Choice)

type Choice = Int where 0 <= it <= 22
type Habits = List<Habit> where it.size <= 30

test "whatever a learner types or chooses, the rules hold, and good copies then finish the course" (
  habits: Habits,
  seed: Int,
) {
  var rng = random.new(seed), enrolled = Enrolment(five_letter_course(), "first", edit rng)
  var last_copied: Level? = none, failures_in_a_row = 0
  for habit in habits {
    expect enrolled.is_upgraded_as_it_is()
    (sent, before) = (enrolled.text(), enrolled.level)
    typed: Text = match habit {
      :perfect => sent
      :blank => ""
      :stops_halfway => sent[..25]
      :confuses_k_with_m => sent.replace("K", "M")
      :types_h_for_k => sent.replace("K", "H")
      :anything(text) => text
      :chooses(wpm) => {
        is_shaky = before.characters.any(it => enrolled.hearings.missed(it) >= 5)
        fastest = if last_copied is some(was) and was.characters != before.characters {
          was.pace.effective_wpm
        } else if is_shaky {
          before.pace.effective_wpm
        } else {
          20
        }

        is_taken = 3 <= wpm <= fastest
        enrolled.choose_spacing(wpm) catch _ { expect not is_taken }
        expect enrolled.level.pace.effective_wpm
          == if is_taken { wpm } else { before.pace.effective_wpm }
        expect enrolled.text() == sent
        continue
      }
    }

    _ = enrolled.answer(typed, edit rng)
    known = spelling.text_of(enrolled.level.characters)
    expect "KMRSH".starts_with(known) and enrolled.text().bytes.all(letter => known.has(letter))
    expect enrolled.text().size >= 50
    expect known.size == before.characters.size or enrolled.level.pace == before.pace
    if last_copied is some(was) and was.characters != before.characters {
      expect before.pace.effective_wpm <= was.pace.effective_wpm
    }

    last_copied = before
    failures_in_a_row = if enrolled.recent.last()?.is_passed() == true {
      0
    } else {
      failures_in_a_row + 1
    }

    if failures_in_a_row >= 10 or enrolled.hearings.shakiest(enrolled.level.characters) is none {
      expect enrolled.needs_help() == (failures_in_a_row >= 10)
    }
  }

  for _ in 0..30 { _ = enrolled.answer(enrolled.text(), edit rng) }
  expect enrolled.level.characters.size == 5 and enrolled.level.pace.effective_wpm == 20
}
