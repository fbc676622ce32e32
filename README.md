# Morse Copying Coach

An HTTP service that teaches a club's members to copy Morse code. It issues each exercise as tone and
silence durations, lines up the typed copy with what was sent, and tells confused characters from
runs that were lost by falling behind. Then it adds a character, changes the spacing, drills a
confusion or reteaches a shaky character. Instructors supply the courses, and see each learner's
sticking points and who needs help.

## Running it

    stet build
    ADMIN_NAME=elmer ADMIN_PASSWORD='a long password' tmp/main

It listens on `HOST` and `PORT` (127.0.0.1:8080), and keeps its data in `DATA` (data/). The two
`ADMIN_` settings create the first instructor, who appoints the others. In a second terminal:

    url=127.0.0.1:8080
    field() { python3 -c "import json, sys; print(json.load(sys.stdin)['$1'])"; }
    api() { curl -s -H "Authorization: Bearer $1" -H 'Content-Type: application/json' -X "$2" "$url$3" ${4:+-d} ${4:+"$4"}; }

    # The instructor adds a course and some words.
    elmer=$(curl -s $url/login -d 'name=elmer&password=a+long+password' | field token)
    course=/courses/$(api $elmer POST /courses @samples/koch.json | field id)
    api $elmer PUT $course/word-lists/contacts @samples/words.json

    # A learner joins, gets an exercise and copies a little of it.
    ann=$(curl -s $url/join -d 'name=ann&password=another+long+one' | field token)
    exercise=$(api $ann POST $course/enrolment | field id)
    api $ann GET $course/exercise
    api $ann POST $course/exercises/$exercise/copy '{"text": "kmkmm kk*mk"}'

    api $elmer GET $course/learners

## Routes

| Who | Route | What it does |
|-|-|-|
| Anyone | `POST /join`, `POST /login` | Takes `name` and `password`, and returns a bearer `token` |
| | `GET /healthz` | Says that the server is up |
| A member | `POST /logout`, `DELETE /me` | Ends the session, or deletes the account and its results |
| | `GET /courses`, `GET /courses/:id` | Lists the courses, or shows one |
| | `POST`, `DELETE /courses/:id/enrolment` | Starts a course, or leaves it and deletes the results |
| | `GET /courses/:id/exercise` | Returns the open exercise |
| | `POST /courses/:id/exercises/:id/copy` | Takes `text`, and returns the `result`, its `marks` and the `next` step |
| | `PUT /courses/:id/spacing` | Takes `effective_wpm`, and returns the open exercise at that speed |
| | `GET /courses/:id/progress` | Shows their level, sticking points, `report_card` and last 20 copies |
| An instructor | `POST /courses`, `PUT`, `DELETE /courses/:id` | Takes a course like samples/koch.json |
| | `GET /courses/:id/word-lists` | Lists the word lists |
| | `GET`, `PUT`, `DELETE /courses/:id/word-lists/:name` | Takes a list like samples/words.json |
| | `GET /courses/:id/learners` | Lists each learner's sticking points, `shaky` and `needs_help`. Pass a page's `next` as `?from=` |
| | `GET /courses/:id/learners/:id` | Shows one learner's progress |
| | `GET /courses/:id/characters` | Lists how many `learners` have met each character, and for how many it's `shaky` |
| The admin | `PUT`, `DELETE /instructors/:name` | Appoints or dismisses an instructor |
| | `DELETE /members/:name` | Removes a member |

An exercise's `signal` is a list like `{"tone_ms": 180, "silence_ms": 60}`, to be played in order. Its
`focus` has the characters that it dwells on, each with a signal of its own. Play those first, since
that's how a learner meets a new one. In a copy, case and spaces don't matter, and `*` stands for a
character that went by uncaught.

A kana that the keyboard has joined to its mark, such as ガ, is read as カ and ゛ where the mark is a
character of its own and ガ isn't. That goes for copies, words and teaching orders, and the alphabet may
have either ゛ and ゜ (U+309B and U+309C) or their combining forms. No other look-alikes are matched.
Korean letters such as ㄱ and ㅏ have to be typed apart, since 가 is another character. A half-width kana
is wrong too, and so is a typed ゛ where the alphabet has only the combining mark.

## Shaky characters

Each time a character is sent outside a lost run is a hearing of it, with one exception below. It's
shaky while at least five of the learner's last 20 hearings of it were left out, typed as `*` or
confused. The `report_card` gives `heard`, `missed` and `shaky` for each of their characters. Their
summary's `shaky` has the shaky ones, with the most missed first, and `needs_help` is true while one of
those was the focus of at least three `relearn` or `drill` exercises in their last 20 copies. It's also
true while their last ten copies all failed, even if nothing is shaky.

Misses of one and the same character, such as JJ, are a lost run only if the copy has another run
that's more than that. A copy can't always settle this, so the rule can be wrong in both directions:

- If each run that a learner loses is all one character, its misses count against that character.
  For a copy's only run, with 2 characters learned, that happens to about half of the runs of two, a
  third of the runs of three and a tenth of the runs of five. With 12 characters, it's about 15%, 5%
  and 1%. A `*` for just the last character of each group is a single miss too.
- Someone who really can't catch a character, and loses another beside it, looks as if they fell
  behind. A beginner who types `*` for every K and one M is slowed down, with nothing shaky yet, after
  about three such first copies in four.

A line with extra characters can match by chance. So in a failed copy that has one, a correct mark
isn't a hearing of a character that was already shaky, even if the learner really knew it. That's all
that the rule does:

- The marks stay as they are. A beginner who has K and M the wrong way round still sees most of them
  marked correct, and has nothing shaky after about one such first copy in three.
- A failed copy with no extra character still counts in full. Typing K for all 50 characters clears K,
  though it makes M shaky.

Data from earlier builds opens as it is. If it's from before hearings were remembered, each learner
starts with the hearings in their kept copies. Old copies are shown by today's rules, but report cards
aren't recounted. Going back to an earlier build takes a backup.

## The next step

A copy passes with at most one mistake in ten characters. The first row that fits is taken.

| If | `next.action` | The next exercise |
|-|-|-|
| It failed, and lost runs, less the shakiest character in them, were at least half of the mistakes | `widen_spacing` | Groups of three, 1 wpm slower |
| A pair was confused three times in the last five copies | `drill` | Mostly those two characters |
| A character is shaky | `relearn` | Groups of five, with 20 of the shakiest character and 30 of the others |
| It failed | `repeat` | Groups of five, with extra of the newest and the weakest characters |
| It was a `drill`, a `relearn` or groups of three | `resume` | The same as for `repeat` |
| It had no lost run, and it's spacing's turn | `tighten_spacing` | Words, 1 wpm faster |
| There's a character left to teach | `add_character` | Groups of five, with extra of the new one |
| A lost run is all that holds back tighter spacing | `repeat` | As above |
| Nothing is left to add or tighten | `review` | Words and groups in turn |

It's spacing's turn once after each new character, and always when none is left, until the gaps are
standard. NOTES.md has the finer rules.

## Choosing a speed

A learner can send `{"effective_wpm": 12}` to `PUT /courses/:id/spacing`, with any whole number from 3
to their own character speed. Their open exercise keeps its id and text, and only its gaps change.
It isn't a copy, and the coach goes on from that speed by the table above. While one of their
characters is shaky, they may keep or lower their speed, but a higher one gets 409 `shaky`. Until
they've copied the exercise that brings a new character, raising it above their last copy's gets 409
`new_character`.

## What's proved, and what's tested

The numbers are those of the rules in NOTES.md. These limits apply to several of them:

- A proof covers the calls that return, and trusts the store and the other libraries.
- That a route passes on the real caller and text, and the JSON that it writes, are only tested. So is
  any part of a reply that isn't named below, such as `next`, or an exercise's id and stated speeds.
- "Speed" is the number that's saved. That the durations come to that many words a minute is only
  tested.
- Reading a copy is proved if, apart from case and spaces, it has only characters that were sent.
  Reading any other is only tested, as with `*`, an accent, ガ for its two parts or ß for ẞ.
- **Rules 5, 8 and 9 are proved of a copy's marks, which may not be what really happened.** The marks
  are the reading with the fewest mistakes. While a learner has few characters, a real lost run is
  often marked partly as confusions or single misses, and those count against them. That can happen
  if they guess, slip elsewhere in the line, type too many `*` or lose several runs, or if each run is
  all one character, such as KK.

1. **One dropped character is one mistake.**
   - Proved, from the typed text to the saved marks and the reply's marks and count: if a copy only
     leaves characters out, each is one mistake and all the others are correct. For any copy, the
     marks cover the whole exercise with the fewest mistakes.
   - Only tested: choosing between readings that have equally few mistakes.
2. **A learner only hears what they've been introduced to.**
   - Proved: an exercise has only the learner's characters, and its tones and silences spell exactly
     their codes. A new character is the `focus` of the next exercise. No route changes the code of a
     character that a learner has met, or gives that code to another in the course.
   - It's up to the client to play the `focus` first.
3. **Speed and characters never rise together.**
   - Proved for every route: a change that adds a character adds just one and leaves both speeds
     alone. Only a copy that passed earns a character. More speed takes such a copy too, or a choice
     of spacing.
   - Proved from one copy to the next, whatever is chosen between them: if the learner has more
     characters at the second, it's recorded at no higher a speed than the first.
   - Only tested: which step is chosen, that good copies do finish a course, and finding who has a
     new character in an earlier build's data. A speed that was chosen under that build stands.
4. **A dash is three dots.**
   - Proved at every speed, of an exercise's signal and of its `focus`.
5. **A lost run is never a confusion.**
   - Proved: every lost run in the marks is found, and the confusions are just the wrong characters
     outside them. Nothing in a lost run counts toward a drill, a listed confusion or a weak
     character's misses. Two correct characters in a row always lie between a confusion and a lost run.
   - Proved: a copy has no confusions if each sent character is typed correctly, left out or replaced
     by one `*`, and nothing else is typed.
   - Only tested: a run's `at`, when lost runs count as falling behind, and which sticking points are
     listed and in what order.
6. **An exercise is marked once, and its copy is kept.**
   - Proved: a well-formed copy is marked exactly when it names the learner's open exercise, which
     the next then replaces. The copy is saved at the speed that was in force, and the 19 before it
     are kept. No route changes saved copies in any other way, except by deleting the enrolment.
   - Only tested: that the next exercise's id is a new one, and copies that race, are retried, or
     meet a crash, a power cut or a disk fault.
7. **Results are private, and only instructors change a course.**
   - Proved for every route: only an instructor changes a course or its words, and only a learner
     changes their enrolment. When a member is removed, the server acts as them to delete theirs.
   - Proved in src/privacy.stet: other people's enrolments make no difference to the exercise, the
     marking, the progress or the choice of spacing that a learner gets, or to a refusal of one. It
     says nothing of how long a reply takes.
   - The compiler checks that only the functions listed in src/main.stet can open an enrolment.
   - Only tested: who may call each route, that a removed member's results really are deleted, and
     that the other routes don't show that someone has enrolled or sent a copy.
8. **A shaky character holds a learner back until they copy it.**
   - Proved for every route, while the learner stays enrolled: a copy that leaves one of their
     characters shaky earns no new character and no more speed, and they can't choose more speed
     while it stays shaky. Its misses only fall after a copy in which it's marked correct at least once,
     and never after a failed copy that's marked as having an extra character.
   - Proved: the coach doesn't choose `review` after such a copy.
   - Only tested: that each miss is recorded, that the hearings are the last 20 in the order sent,
     that correct marks count in all other cases, and that the step is
     `relearn`, with its exercise.
9. **A lost run makes nothing shaky.**
   - Proved for every route: a copy adds no more misses to a character than its confusions and single
     misses outside the lost runs that are marked.
   - Only tested: that a correct character in a lost run isn't a hearing, and the hearings that
     someone who was already enrolled starts with (test/upgrade.py).
10. **Missing one character never slows a learner down.**
    - Proved for every route: a copy never lowers the speed if its only mistakes are that one
      character was left out or replaced by `*`, however often.
11. **Choosing a speed changes only the gaps.**
    - Proved: an enrolled learner may choose any speed from 3 to their character speed, and no other.
      While a character is shaky, the top of that range is their present speed. While one is new,
      it's their last copy's speed, or their present one if that's higher.
    - Proved: a choice saves that speed, and changes nothing else in the enrolment. The reply plays
      the same exercise in the same codes, with dots and dashes as long as before.
    - Only tested: reading the number, each refusal's status and message, showing the new speed in
      progress and the instructors' list, and choices that race, are retried or meet a fault.
12. **A choice of spacing is for one learner in one course.**
    - Proved: it changes no other enrolment, and no course or word list. One that's refused changes
      nothing at all.

The report card, the order of `shaky`, `needs_help`, a course's list of characters and the speeds that
it has by default are only tested.

Checked on every write, and not proved: a course with learners keeps even the characters that none
of them has met, and the limits on how many courses and word lists there are. test/largest.py runs
the largest sizes.
