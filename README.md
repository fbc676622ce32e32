# Morse Copying Coach

This HTTP service teaches a club's members to copy Morse code, which means to type what they hear. It
issues each exercise as tone and silence durations for a client to play, and marks the copy that the
learner types. It tells characters that they mixed up from those that they lost by falling behind, and
builds the next exercise to suit. Instructors supply the courses, and see each learner's sticking
points and who needs help.

## Try it

Build and start the server. The two `ADMIN_` settings create the admin, who is the first instructor and
appoints the others.

    stet build
    ADMIN_NAME=elmer ADMIN_PASSWORD='a long password' tmp/main

It listens on `HOST` and `PORT` (127.0.0.1:8080), and keeps its data in `DATA` (data/). Run the rest in a
second terminal, in this folder. It needs curl and Python 3, and a server that has no data yet.

    url=127.0.0.1:8080
    api() { curl -s -H "Authorization: Bearer $1" -H 'Content-Type: application/json' -X "$2" "$url$3" ${4:+-d} ${4:+"$4"}; }
    pick() { python3 -c 'import json, sys; it = json.load(sys.stdin); print(*(it[key] for key in sys.argv[1:]))' "$@"; }
    verdict() { python3 -c 'import json, sys; it = json.load(sys.stdin); r = it["result"]; print(r["mistakes"], "wrong,", len(r["lost_runs"]), "lost run(s), next:", it["next"]["action"])'; }

    # The instructor adds a course and some words.
    elmer=$(curl -s $url/login -d 'name=elmer&password=a+long+password' | pick token)
    course=/courses/$(api $elmer POST /courses @samples/koch.json | pick id)
    api $elmer PUT $course/word-lists/contacts @samples/words.json | pick word_count

    # Ann joins and enrols. samples/listen.py stands in for her ears.
    ann=$(curl -s $url/join -d 'name=ann&password=another+long+one' | pick token)
    api $ann POST $course/enrolment | pick characters effective_wpm

    # This copies her open exercise, and types only the given range of its 50 characters.
    copy() {
      exercise=$(api $ann GET $course/exercise)
      text=$(echo "$exercise" | python3 samples/listen.py | cut -c "$1")
      api $ann POST $course/exercises/$(echo "$exercise" | pick id)/copy "{\"text\": \"$text\"}"
    }

    copy 2-50 | verdict
    copy 1-50 | verdict
    copy 1-30 | verdict
    api $ann GET $course/exercise | pick characters effective_wpm

The exercises are random, but it prints this:

    53
    KM 8
    1 wrong, 0 lost run(s), next: tighten_spacing
    0 wrong, 0 lost run(s), next: add_character
    20 wrong, 1 lost run(s), next: widen_spacing
    KMU 8

The list has 53 words, and Ann starts with K and M at 8 words a minute (wpm). She drops the first
character of her first copy, which is just one mistake, so she passes and goes up to 9 wpm. A perfect
copy then earns her U. In the third she stops 20 characters early, which is a lost run, so she goes back
to 8 wpm. To see a whole reply, leave off `| verdict`. To see what the instructor sees, run
`api $elmer GET $course/learners`.

## Exercises and copies

An exercise's `signal` is a list of items like `{"tone_ms": 180, "silence_ms": 60}`, to be played in
order. Its `focus` has the characters that it dwells on, each with a signal of its own. A client should
play those first, since that's how a learner meets a new one.

A learner's characters always sound at one speed, their *character speed*. Only the gaps between them
change (Farnsworth spacing), and those set the *effective speed*. So more speed means tighter spacing.

In a copy, case and spaces don't matter, and `*` stands for a character that went by uncaught. The
service lines the copy up with what was sent so that it has the fewest mistakes, and marks each
character. The copy passes with at most one mistake in ten characters. These words describe its mistakes:

- A character is **skipped** if it's left out or typed as `*`. The JSON calls that `dropped`.
- It's **missed** if it's skipped, or if another character is typed for it.
- An **extra** character is one that's typed where nothing was sent.
- A **lost run** is what went by while the learner was behind. It takes two sent characters in a row
  that were missed, at least one of them skipped. It includes the mistakes on either side, as far as two
  correct characters in a row. PARIS copied as PIS has the lost run AR.
- A **confusion** is a character that's typed for another, outside any lost run. PARIS copied as PARIH
  has a confusion of S with H. A guess inside a lost run isn't one.

There's one exception. A run whose only mistakes are skips of one and the same character, such as JJ,
suggests trouble with that character. It's a lost run only if the copy has another that's more than that.

## Shaky characters, and who needs help

Each time a character is sent outside a lost run is a *hearing* of it. The character is **shaky** while
at least five of the learner's last 20 hearings of it were missed. A line with extra characters can match
by chance, so in a failed copy that has one, a correct mark isn't a hearing of a character that was
already shaky.

A learner's `report_card` gives `heard`, `missed` and `shaky` for each of their characters. Their
summary's `shaky` lists the shaky ones, with the most missed first. Its `needs_help` is true while one of
those was the focus of at least three `relearn` or `drill` exercises in their last 20 copies. It's also
true while their last ten copies all failed, even if nothing is shaky.

## The next step

After each copy, the coach takes the first row that fits.

| If | `next.action` | The next exercise |
|-|-|-|
| It failed, and lost runs, less the shakiest character in them, were at least half of the mistakes | `widen_spacing` | Groups of three, 1 wpm slower |
| A pair was confused three times in the last five copies | `drill` | Mostly those two characters |
| A character is shaky | `relearn` | Groups of five, with 20 of the shakiest character and 30 of the others |
| It failed | `repeat` | Groups of five, with extra of the newest and the weakest characters |
| It was a `drill`, a `relearn` or groups of three | `resume` | The same as for `repeat` |
| It had no lost run, and it's spacing's turn | `tighten_spacing` | Words, 1 wpm faster |
| There's a character left to teach | `add_character` | Groups of five, with extra of the new one |
| A lost run is all that holds back tighter spacing | `repeat` | As above |
| Nothing is left to add or tighten | `review` | Words and groups in turn |

It's spacing's turn at the start, once after each new character, and always when none is left to teach,
until the gaps are standard. NOTES.md has the finer rules.

## Choosing a speed

A learner can send `{"effective_wpm": 12}` to `PUT /courses/:id/spacing`, with any whole number from 3
to their own character speed. Their open exercise keeps its id and text, and only its gaps change. The
choice isn't a copy, and the coach goes on from that speed.

While one of their characters is shaky, they may keep or lower their speed, but a higher one gets 409
`shaky`. Until they've copied the exercise that brings a new character, raising it above their last
copy's gets 409 `new_character`.

## Routes

| Who | Route | What it does |
|-|-|-|
| Anyone | `POST /join`, `POST /login` | Takes `name` and `password`, and returns a bearer `token` |
| | `GET /healthz` | Says that the server is up |
| A member | `POST /logout`, `DELETE /me` | Ends the session, or deletes the account and its results |
| | `GET /courses`, `GET /courses/:id` | Lists the courses, or shows one |
| | `POST`, `DELETE /courses/:id/enrolment` | Starts a course, or leaves it and deletes the results |
| | `GET /courses/:id/exercise` | Returns the open exercise |
| | `POST /courses/:id/exercises/:id/copy` | Takes `text`, and returns the `result`, its `marks` and the `next` step |
| | `PUT /courses/:id/spacing` | Takes `effective_wpm`, and returns the open exercise at that speed |
| | `GET /courses/:id/progress` | Shows their level, sticking points, `report_card` and last 20 copies |
| An instructor | `POST /courses`, `PUT`, `DELETE /courses/:id` | Takes a course like samples/koch.json |
| | `GET /courses/:id/word-lists` | Lists the word lists |
| | `GET`, `PUT`, `DELETE /courses/:id/word-lists/:name` | Takes a list like samples/words.json |
| | `GET /courses/:id/learners` | Lists each learner's sticking points, `shaky` and `needs_help`. Pass a page's `next` as `?from=` |
| | `GET /courses/:id/learners/:id` | Shows one learner's progress |
| | `GET /courses/:id/characters` | Lists how many `learners` have met each character, and for how many it's `shaky` |
| The admin | `PUT`, `DELETE /instructors/:name` | Appoints or dismisses an instructor |
| | `DELETE /members/:name` | Removes a member |

## Where the marking can be wrong

The marks are the reading with the fewest mistakes, which may not be what really happened. That matters
most while a learner has few characters, since matches by chance are common then.

- **A real lost run can count against a character.** Part of it may be marked as confusions or single
  skips if the learner guesses, slips elsewhere in the line or loses several runs. Typing too many `*`
  can give a false confusion too. If 10 characters are lost and 7 guessed, a false confusion shows in
  about 50% of copies with 2 characters learned, 30% with 5 and 10% with 12.
- **So can a run that happens to be all one character,** if the copy has no other kind. With 2 characters
  learned, that's about half of the runs of two, a third of the runs of three and a tenth of the runs of
  five. With 12, it's about 15%, 5% and 1%. A `*` for just the last character of each group is a
  single skip too.
- **Trouble with a character can look like falling behind.** A beginner who types `*` for every K and one
  M is slowed down, with nothing shaky yet, after about three such first copies in four. One who mixes up
  15% and skips none is shown a lost run in about one copy in seven.
- **A wrong character can be marked correct.** A beginner who has K and M the wrong way round sees most
  of them marked correct, and has nothing shaky after about one such first copy in three. Typing K for
  all 50 characters clears a shaky K, though it makes M shaky.

## Data from earlier builds

Data from earlier builds opens as it is. If it's from before hearings were remembered, each learner starts
with the hearings in their kept copies, as those were first counted. Old copies are shown by today's
rules, but report cards aren't recounted. Going back to an earlier build takes a backup.

## What's proved, and what's only tested

`stet prove` proves the claims in the code for every input, and `stet test --scripts` runs the tests. The
numbers below are those of the rules in NOTES.md. Every proof has these limits:

- It covers the calls that return, and it trusts the store and the other libraries.
- It's about the marks, so it doesn't rule out [the wrong readings above](#where-the-marking-can-be-wrong).
- It's about the speed that's saved. That the durations come to that many words a minute is only tested.
- It doesn't cover HTTP. That a route passes on the real caller and text is only tested, and so are its
  JSON and any part of a reply that isn't named here.

### Proved

1. **One dropped character is one mistake.** If a copy only leaves characters out, each of those is one
   mistake, and all the others are correct. For any copy, the marks cover the whole exercise with the
   fewest mistakes. Both hold of the saved marks, and of the reply's marks and count.
2. **A learner only hears what they've been introduced to.** An exercise has only the learner's
   characters, and its signal spells exactly their codes. A new character is the `focus` of the next
   exercise. No route changes the code of a character that a learner has met, or gives that code to
   another in the course.
3. **Speed and characters never rise together.** A change that adds a character adds just one, and leaves
   both speeds alone. Only a pass earns a character, and only a pass or a choice brings more speed. If a
   learner has more characters at one copy than at the one before, it's recorded at no higher a speed,
   whatever they chose between the two.
4. **A dash is three dots.** That holds at every speed, in an exercise's signal and in its `focus`.
5. **A lost run isn't held against a learner.** Every lost run in the marks is found, and the confusions
   are just the wrong characters outside them. Nothing in one counts toward a drill, a listed confusion,
   or the misses of a weak or shaky character. Two correct characters in a row always lie between a
   confusion and a lost run. A copy that only skips characters, with at most one `*` for each, has no
   confusions.
6. **An exercise is marked once, and its copy is kept.** A well-formed copy is marked exactly when it
   names the open exercise, which the next then replaces. It's saved at the speed in force, and the 19
   before it are kept. No route changes saved copies in any other way, except by deleting the enrolment.
7. **Results are private.** Only an instructor changes a course or its words, and only a learner changes
   their enrolment. (The server acts as a removed member to delete theirs.) Other people's enrolments make
   no difference to the exercise, marking, progress or choice of speed that a learner gets, or to a
   refusal. That proof says nothing of how long a reply takes. The compiler also checks that only the
   functions listed in src/main.stet can open an enrolment.
8. **A shaky character holds a learner back.** A copy that leaves one shaky brings no new character, no
   more speed and no `review`, and they can't choose more speed meanwhile. While they stay enrolled, its
   misses only fall after a copy in which it's marked correct, and never after a failed copy that's marked
   as having an extra character.
9. **Skipping one character never slows a learner down.** A copy never lowers the speed if its only
   mistakes are skips of one character, however many there are.
10. **Choosing a speed changes only the gaps.** A learner may choose the speeds that are
    [given above](#choosing-a-speed), and no others. A choice saves that speed, and changes nothing else in
    any enrolment, course or word list. The reply plays the same exercise, with the same dots and dashes.
    A refused choice changes nothing at all.

### Only tested

- **Reading a copy** is only tested if it has anything but spaces and characters that were sent, in either
  case. That includes `*`, accents, a joined kana, and ß for ẞ. The proofs then start from what was read.
- **In marking,** only tests cover the choice between readings that have equally few mistakes, and where a
  lost run is said to start.
- **In coaching,** only tests cover which step is chosen, when lost runs count as falling behind, what a
  `relearn` exercise is like, and that good copies do finish a course.
- **For hearings,** only tests check that each miss is recorded, that the last 20 are kept in order, and that
  correct marks count just when they should.
- **In reports,** only tests cover the report card, which sticking points are listed and in what order, the order
  of `shaky`, `needs_help`, a course's list of characters, and showing a chosen speed.
- **For requests,** only tests cover who may call each route, each refusal's status and message, and a course's
  default speeds. They also check that a removed member's results are deleted, and that the other routes
  don't show that someone has enrolled or sent a copy.
- **For saving,** only tests cover each exercise's new id, and copies or choices that race, are retried,
  or meet a crash, a power cut or a disk fault.
- **For earlier builds' data,** test/upgrade.py covers the hearings that a learner starts with, and finding
  who has a new character. Rule 3's proof doesn't reach back to a speed that was chosen then.

Some rules aren't proved, but are checked on every write. A course with learners keeps even the characters
that none of them has met, and there are limits on how many courses and word lists there are.
test/largest.py runs the largest sizes.
