# Morse Copying Coach

An HTTP service that teaches a club's members to copy Morse code. It issues each exercise as tone and
silence durations, lines up the typed copy with what was sent, and tells confused characters from
runs that were lost by falling behind. Then it adds a character, changes the spacing or drills a
confusion. Instructors supply the courses and see each learner's sticking points.

## Running it

    stet build
    ADMIN_NAME=elmer ADMIN_PASSWORD='a long password' tmp/main

It listens on `HOST` and `PORT` (127.0.0.1:8080), and keeps its data in `DATA` (data/). The two
`ADMIN_` settings create the first instructor, who appoints the others. In a second terminal:

    url=127.0.0.1:8080
    field() { python3 -c "import json, sys; print(json.load(sys.stdin)['$1'])"; }
    api() { curl -s -H "Authorization: Bearer $1" -H 'Content-Type: application/json' -X "$2" "$url$3" ${4:+-d} ${4:+"$4"}; }

    # The instructor adds a course and some words.
    elmer=$(curl -s $url/login -d 'name=elmer&password=a+long+password' | field token)
    course=/courses/$(api $elmer POST /courses @samples/koch.json | field id)
    api $elmer PUT $course/word-lists/contacts @samples/words.json

    # A learner joins, gets an exercise and copies a little of it.
    ann=$(curl -s $url/join -d 'name=ann&password=another+long+one' | field token)
    exercise=$(api $ann POST $course/enrolment | field id)
    api $ann GET $course/exercise
    api $ann POST $course/exercises/$exercise/copy '{"text": "kmkmm kk*mk"}'

    api $elmer GET $course/learners

## Routes

| Who | Route | What it does |
|-|-|-|
| Anyone | `POST /join`, `POST /login` | Takes `name` and `password`, and returns a bearer `token` |
| | `GET /healthz` | Says that the server is up |
| A member | `POST /logout`, `DELETE /me` | Ends the session, or deletes the account and its results |
| | `GET /courses`, `GET /courses/:id` | Lists the courses, or shows one |
| | `POST`, `DELETE /courses/:id/enrolment` | Starts a course, or leaves it and deletes the results |
| | `GET /courses/:id/exercise` | Returns the open exercise |
| | `POST /courses/:id/exercises/:id/copy` | Takes `text`, and returns the `result`, its `marks` and the `next` step |
| | `GET /courses/:id/progress` | Shows their level, sticking points and last 20 copies |
| An instructor | `POST /courses`, `PUT`, `DELETE /courses/:id` | Takes a course like samples/koch.json |
| | `GET /courses/:id/word-lists` | Lists the word lists |
| | `GET`, `PUT`, `DELETE /courses/:id/word-lists/:name` | Takes a list like samples/words.json |
| | `GET /courses/:id/learners` | Lists each learner's sticking points. Pass a page's `next` as `?from=` |
| | `GET /courses/:id/learners/:id` | Shows one learner's progress |
| The admin | `PUT`, `DELETE /instructors/:name` | Appoints or dismisses an instructor |
| | `DELETE /members/:name` | Removes a member |

An exercise's `signal` is a list like `{"tone_ms": 180, "silence_ms": 60}`, to be played in order. Its
`focus` has the characters that it dwells on, each with a signal of its own. Play those first, since
that's how a learner meets a new one. In a copy, case and spaces don't matter, and `*` stands for a
character that went by uncaught.

## The next step

A copy passes with at most one mistake in ten characters. The first row that fits is taken.

| If | `next.action` | The next exercise |
|-|-|-|
| It failed, and lost runs were at least half of the mistakes | `widen_spacing` | Groups of three, 1 wpm slower |
| A pair was confused three times in the last five copies | `drill` | Mostly those two characters |
| It failed | `repeat` | Groups of five, with extra of the newest and the weakest characters |
| It was a drill or groups of three | `resume` | The same as for `repeat` |
| It had no lost run, and it's spacing's turn | `tighten_spacing` | Words, 1 wpm faster |
| There's a character left to teach | `add_character` | Groups of five, with extra of the new one |
| A lost run is all that holds back tighter spacing | `repeat` | As above |
| Nothing is left to add or tighten | `review` | Words and groups in turn |

It's spacing's turn once after each new character, and always when none is left, until the gaps are
standard. NOTES.md has the finer rules.

## What's proved, and what's tested

Proved, for every call that returns:
- **One dropped character is one mistake, and all the others are marked correct.** If several are
  dropped and nothing else is wrong, each is one mistake and none is a confusion. For any copy, the
  marks read back as both lines, and the mistakes come to their edit distance.
- **A saved exercise has only characters that its learner has been introduced to,** and marking a
  copy adds a character only in an `add_character` step.
- **No change to the stored data raises a learner's speed and number of characters together,**
  whichever route makes it. Only a copy that passed earns either.
- **A dash is exactly three dots at every speed,** and a signal has one tone for each dot and dash of
  the codes that it's made from, in order.

Checked on every write: only instructors change courses, only a learner changes their own enrolment,
and a course with learners keeps its characters. The compiler checks that only src/access.stet and
those rules can open an enrolment.

Only tested:
- Ignoring case and spaces, choosing between equally good alignments (against a search of them all),
  telling lost runs from confusions, which step is chosen, and the sticking points.
- Looking up an exercise's codes, the lengths of its silences, and the JSON. The server's tests copy
  each exercise from its durations alone.
- Who may call each route, that an exercise is marked once when copies race, and that an
  acknowledged copy survives crashes and disk faults. test/largest.py runs the largest sizes.
