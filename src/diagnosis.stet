// Sorts a copy's mistakes by their likely cause.
import ./alignment { Mark }
import ./course { placeholder }

pub data Confusion { sent: Char, typed: Char }

// Characters that went by while the learner was behind. `at` counts sent characters from 0.
pub data LostRun { at: Size, characters: List<Char> }

// Each mistake is in exactly one of these.
pub data Diagnosis {
  confusions: List<Confusion> = [],
  lost_runs: List<LostRun> = [],
  dropped: List<Char> = [],  // missed singly, without falling behind
  extra: List<Char> = [],
}

pub fn Diagnosis.lost(self) -> Int { @lost_runs.sum(run => run.characters.size) }

pub fn Diagnosis.mistakes(self) -> Int {
  claim result == total(self)

  @confusions.size + @lost() + @dropped.size + @extra.size
}

// Judges each unbroken stretch of mistakes as a whole.
pub fn diagnose(marks: [Mark]) -> Diagnosis {
  claim total(result) == alignment.mistakes_in(marks)

  // Someone who only left characters out is never said to have confused any.
  claim every confusion in result.confusions { is_in(marks, confusion) }

  var diagnosis = Diagnosis {}, stretch = List<Mark>(), at: Size = 0
  for done, mark in marks {
    invariant total(diagnosis) + stretch.size == alignment.mistakes_in(marks[..done])
    invariant every held in stretch { held is not :correct(_) and marks.has(held) }
    invariant every confusion in diagnosis.confusions { is_in(marks, confusion) }

    if mark is :correct(_) {
      at += diagnosis.add_stretch(stretch, at) + 1
      stretch.clear()
    } else {
      stretch.push(mark)
    }
  }

  _ = diagnosis.add_stretch(stretch, at)
  diagnosis
}

// A stretch is a lost run if it covers two or more sent characters and the learner missed any of
// them. Whatever they typed in it can't be matched to one of its characters with any confidence, so
// none of that is a confusion. Returns how many sent characters the stretch covers.
fn Diagnosis.add_stretch(edit self, stretch: [Mark], at: Size) -> Size {
  require stretch.all(mark => mark is not :correct(_))
  claim total(self) == total(old self) + stretch.size
  claim every confusion in @confusions {
    (old @confusions).has(confusion) or is_in(stretch, confusion)
  }

  sent = stretch.filter_map(mark => mark.sent())
  is_lost_run = sent.size >= 2 and stretch.any(mark => is_missed(mark))
  if is_lost_run { @lost_runs.push(LostRun { at, characters: sent }) }
  for done, mark in stretch {
    invariant total(self)
      == total(old self)
        + done
        + if is_lost_run {
          sent.size - stretch[..done].filter_map(each => each.sent()).size
        } else {
          0
        }

    match mark {
      :extra(typed) => @extra.push(typed)
      _ if is_lost_run => {}
      :dropped(character) => @dropped.push(character)
      :wrong(character, _) if is_missed(mark) => @dropped.push(character)
      :wrong(character, typed) => @confusions.push(Confusion { sent: character, typed })
      :correct(_) => panic("a stretch has only mistakes")
    }
  }

  sent.size
}

fn is_missed(mark: Mark) -> Bool {
  mark is :dropped(_) or (mark is :wrong(_, typed) and typed == placeholder)
}

spec fn is_in(marks: [Mark], confusion: Confusion) -> Bool {
  marks.has(:wrong(confusion.sent, confusion.typed)) and confusion.typed != placeholder
}

spec fn total(diagnosis: Diagnosis) -> Int {
  lost = diagnosis.lost_runs.sum(run => run.characters.size)
  diagnosis.confusions.size + lost + diagnosis.dropped.size + diagnosis.extra.size
}
