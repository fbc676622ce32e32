// The routes that show how learners are getting on, to them and to instructors.
import error
import json { Json }
import server/http { Request, SignedIn, Staff }
import server/members
import server/verbs { Verbs }
import ./access { Learner }
import ./enrolment { Enrolment }
import ./state { database, State }
import ./views { AttemptView }
import ./sticking_points
import ./spelling

pub fn add_routes(edit router: http.Router<Text>) {
  router.read("GET /courses/:course_id/progress", show_own)
  router.read("GET /courses/:course_id/learners", list_learners)
  router.read("GET /courses/:course_id/learners/:learner_id", show_learner)
  router.read("GET /courses/:course_id/characters", list_characters)
}

pub data WeakCharacter is Json { character: Text, heard: Int, missed: Int }
pub data RepeatedConfusion is Json { sent: Text, typed: Text, times: Int }

pub data StickingPointsView is Json {
  weak_characters: List<WeakCharacter>,
  confusions: List<RepeatedConfusion>,
  lost_runs: Int,
  lost_characters: Int,
}

pub data Standing is Json {
  id: Text,
  name: Text,
  characters: Text,
  character_wpm: Int,
  effective_wpm: Int,
  copies: Int,
  last_copy_at: Moment?,
  shaky: Text,
  needs_help: Bool,
  sticking_points: StickingPointsView,
}

pub data CardEntry is Json { character: Text, heard: Int, missed: Int, shaky: Bool }

pub data Progress is Json {
  learner: Standing,
  report_card: List<CardEntry>,
  recent: List<AttemptView>,
}

// Returns none for a member who has just left, and whose results are about to be deleted.
fn standing(member: members.Member?, enrolled: Enrolment) -> Standing? {
  members.Member { id, name, .. } = try member
  found = sticking_points.find(enrolled.recent)
  Standing {
    id,
    name,
    characters: spelling.text_of(enrolled.level.characters),
    character_wpm: enrolled.level.pace.character_wpm,
    effective_wpm: enrolled.level.pace.effective_wpm,
    copies: enrolled.copy_count,
    last_copy_at: enrolled.recent.last()?.at,
    shaky: spelling.text_of(enrolled.hearings.shaky(enrolled.level.characters)),
    needs_help: enrolled.needs_help(),
    sticking_points: StickingPointsView {
      weak_characters: found.weak_characters.map(it => {
        WeakCharacter { character: "{it.character}", heard: it.heard, missed: it.missed }
      }),
      confusions: found.confusions.map(((it, times)) => {
        RepeatedConfusion { sent: "{it.sent}", typed: "{it.typed}", times }
      }),
      lost_runs: found.lost_runs,
      lost_characters: found.lost_characters,
    },
  }
}

fn progress(member: members.Member?, enrolled: Enrolment) -> Progress {
  recent = enrolled.recent.reversed().map(copied => views.of_attempt(copied))
  report_card = enrolled.level.characters.map(character => CardEntry {
    character: "{character}",
    heard: enrolled.hearings.heard(character),
    missed: enrolled.hearings.missed(character),
    shaky: enrolled.hearings.is_shaky(character),
  })

  Progress { learner: error.found(standing(member, enrolled)), report_card, recent }
}

fn show_own(caller: SignedIn<Text>, request: Request, course_id: Str) -> Progress {
  member = database.members().get(caller.id)
  database.read(request, state => own_progress(state, access.reader_for(caller), member, course_id))
}

pub fn own_progress(
  state: State,
  learner: Learner,
  member: members.Member?,
  course_id: Str,
) -> Progress {
  progress(member, access.own_enrolment(state, learner, course_id))
}

fn show_learner(
  instructor: Staff<Text>,
  request: Request,
  course_id: Str,
  learner_id: Str,
) -> Progress {
  member = database.members().get(learner_id)
  database.read(request, state => {
    stored = error.found(state.enrolments.get((learner_id, course_id)))
    progress(member, access.read_as_instructor(instructor, stored))
  })
}

type PageSize = Int where 1 <= it <= 200
data Wanted is http.Query { from: Text = "", limit: PageSize = 50 }

data Learners { learners: List<Standing>, next: Text? }
Learners is Json { writes_null = true }

fn list_learners(
  instructor: Staff<Text>,
  request: Request,
  course_id: Str,
  wanted: Wanted,
) -> Learners {
  club = database.members()
  database.read(request, state => {
    if not state.courses.has(course_id) { fail error.not_found() }
    rows = state.enrolments.all_with_key(it => it.course, course_id)
    page = rows.page(wanted.from, wanted.limit, ((learner_id, _), stored) => {
      standing(club.get(learner_id), access.read_as_instructor(instructor, stored))
    })

    Learners { learners: page.items, next: page.next }
  })
}

// How many learners have met a character, and for how many it's shaky.
data Tally is Json { character: Text, learners: Int = 0, shaky: Int = 0 }
data Tallies is Json { characters: List<Tally> }

fn list_characters(instructor: Staff<Text>, request: Request, course_id: Str) -> Tallies {
  club = database.members()
  database.read(request, state => {
    if not state.courses.has(course_id) { fail error.not_found() }
    var tallies = Map<Char, Tally>()
    for row in state.enrolments.all_with_key(it => it.course, course_id) {
      // A member who has just left still has results, until they're deleted.
      if club.get(row.key().0) is none { continue }
      enrolled = access.read_as_instructor(instructor, row.value())
      for character in enrolled.level.characters {
        edit tally = tallies.get_or_insert_by(character, () => Tally { character: "{character}" })
        tally.learners += 1
        if enrolled.hearings.is_shaky(character) { tally.shaky += 1 }
      }
    }

    Tallies { characters: tallies.values().sorted_by(it => (-it.shaky, it.character[..])) }
  })
}
