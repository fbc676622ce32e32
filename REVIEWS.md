# Reviews

## 2027-01-08, at 135686f

### What was tried
All of it ran against the built server, and found nothing but what's listed below.
- 8,000 copies by 20 learners, with choices of speed among them, against a separate model of the
  table of next steps, the report card, `shaky` and `needs_help`. They agreed on every one.
- Twenty or so ways of falling behind or slipping, 80 to 300 times each, with 2 to 5 characters.
- Odd speeds, bodies, member names, list names and typed text, and Japanese and Korean alphabets.
- A stranger, another learner and a dismissed instructor, retries, copies racing with choices,
  paging, a second server on the same data, a kill, and a journal that was cut short.
- The largest word list (0.8 s at worst), and 200 learners with 20 of the longest copies each.

### Bugs, worst first
Exercises are random, so each bug has a recipe as well as an example.

**1. One slip in a copy that stops halfway can make a well-copied character shaky.** As a new
learner in the Koch course, type the first 25 characters with one of them wrong, and stop.

    sent   KMKMM KKKMM MKMKM KKKKM KKKMM MKMKM KKMMM KKMMM MMKKK KMKMM
    typed  KMKMM MKKMM MKMKM KKKKM KKKMM

- Right: one confusion of K, one lost run of the last 25, nothing shaky, and `widen_spacing`. SPEC.md
  says that confusions are told from lost runs, and rule 9 that a lost run makes nothing shaky.
  Every M before the stop was copied correctly.
- Got: no confusion, lost runs at 5 and 45, `dropped` of `MMMMMMM`, M shaky, and `relearn` of M at the
  same speed. Much of what was typed is called lost, and much of what wasn't is called correct.
- A character became shaky in 51 of 300 such copies with 2 characters, 4 with 3 and 1 with 5. Without
  the slip, it never did. This reading has the fewest mistakes (25 against 26), as NOTES.md asks, so
  that rule and rule 9 disagree here.

**2. Typing too many `*` gives a confusion to someone who never typed a wrong character.** Lose
characters 21 to 23 and type five `*` for them, copy the next five, lose five more, and copy the rest.

    sent   MMKKM KMKKM KMKKM MMKMK KMKKK MMKMK MMMMK KMKMK KKMMM KKKMM
    typed  MMKKM KMKKM KMKKM MMKMK ***** KKMMK MK KMKMK KKMMM KKKMM

- Right: no confusions, by rule 5. README.md called that proved for anyone who "leaves characters out
  or types `*`, and never guesses". Someone who is behind can't count what went by.
- Got: a confusion of M with K. One showed in 40 of 300 such copies with 2 characters, 23 with 3 and
  10 with 5. With exactly three `*`, none did.

**3. A perfect copy fails if the alphabet's voicing mark is ゛ (U+309B).** That's the mark as it's
written by itself. Make a course of `{"カ": ".-..", "゛": ".."}`, and copy it perfectly, with each
カ゛ typed as ガ.
- Right: no mistakes. NOTES.md says that an accent that's a character of its own is read apart, "even
  if the keyboard has joined them, as it does in ガ".
- Got: 28 mistakes, four lost runs and `widen_spacing`. The word ガ is also refused from that course's
  word lists (400). Both work if the alphabet has the combining mark, U+3099.
- Korean is the same: with ㄱ and ㅏ as the alphabet, typing 가 for ㄱㅏ gave 24 mistakes.

### For the owner to decide
README.md or NOTES.md names each of these gaps, or one beside it. Each was tried, and could hurt a user.
- **Should a beginner who loses the end of every group be slowed down?** Typing three characters and
  `**` for each group gave a shaky character and `relearn`, at the same speed, in 223 of 300 copies
  with 2 characters. With 5, it gave `relearn` in 56. Runs like KK count as single misses.
- **Are false confusions from guessing acceptable?** Losing 10 characters and guessing 7 gave one in
  140 of 300 copies with 2 characters, as NOTES.md says. In 10 of the 300, a drill followed.
- **Should a shaky learner be able to undo a choice of speed?** One who goes from 8 to 3 wpm gets 409
  for 8, and even for 4, until nothing is shaky. The ticket allows any speed in range.
- **May a new character be first copied at a much higher speed?** A learner earned U at 3 wpm, chose
  20, and had that exercise recorded at 20. SPEC.md says that the two never rise in the same step.
- **Should anyone be able to sign up and enrol?** Any learner keeps a course from being deleted, and
  the codes of its first two characters from being corrected. Only the admin can remove them.
- **Should a new admin be able to remove the old one?** After a start with another `ADMIN_NAME`,
  removing or dismissing the old admin gets 403 `outranked`, and they still see everyone's results.
  If that name is already a member's, no admin is made, and only the log says so.
- **Should a typed `i` count as `İ` where the alphabet has one?** A perfect copy in Turkish lower case
  got 26 mistakes and a drill.

## 2027-01-08, a second look, at 08d3016

The code is the same as above, so those three bugs and seven questions are still open.

### What was tried
This went where the first review didn't. All of it ran against the built server, and found nothing
but what's listed below.
- 3,600 copies by 12 learners, through all of the Koch course, against a separate model of the choice
  between equal readings, a run's `at`, the sticking points, each exercise's length and focus, and the
  course's list of characters. They agreed on every one.
- Learners who keep one habit for 20 copies, such as swapping two characters or stopping early.
- Every pair of speeds. The durations are within 3% of the stated speed, and a higher one never has
  wider gaps.
- Revising a course's order, speeds and unmet codes under a learner, and deleting its words.
- Russian, Greek, Hebrew, Arabic, Thai, Georgian and German alphabets, and keys that are given twice.
- Removals that race with enrolling or are followed by a kill, the admin acting on themself, 15 kills
  and stops during 9,800 copies, a disk that refuses writes, and data from the build at db1207e.
- A retry after 3,000 other writes and a restart, and listing 200 learners with 20 copies each of
  1,500 marks (0.1 s).

### Bugs, worst first

**4. A beginner who has K and M the wrong way round is shown as copying them well.** As a new learner
in the Koch course, type M for every K and K for every M, and leave nothing out.

    sent   KKKMK KKMMM MKMKM MMMMK MMKKK KKMKK MKMMM KMKMM KMKKM MMKKK
    typed  MMMKM MMKKK KMKMK KKKKM KKMMM MMKMM KMKKK MKMKK MKMMK KKMMM

- Right: no lost run, both characters shaky, and a `drill`. They stay shaky while this goes on, and
  three drills bring `needs_help`. SPEC.md says that confusions are told from lost runs, and rule 8
  that only copying a character correctly makes it stop being shaky.
- Got: 37 characters marked correct, one confusion, three lost runs and `widen_spacing`. The report
  card has each character missed once in 19 hearings, so nothing is shaky.
- Of 200 such learners, 187 did get a drill after their first copy, but 173 were shown a lost run and
  60 had nothing shaky. After 20 such copies, 56 had been slowed down, and 61 had `needs_help` false,
  without ever having recognized a character.
- A third of the time (837 of 2,548), such a copy also cleared all that was shaky. This one took K from
  8 misses to 3, and M from 5 to 4:

      sent   KKKKM MKMMM KMMKM MKKKK KMKKM KMMMK KMMMK KKMMM KKKMM MMKMK
      typed  MMMMK KMKKK MKKMK KMMMM MKMMK MKKKM MKKKM MMKKK MMMKK KKMKM

- As in bug 1, these readings have the fewest mistakes, so that rule and rule 8 disagree. NOTES.md
  warns of a false lost run for someone who mixes up 15%, but not that mistakes are counted as correct.

**5. One account can hold hundreds of megabytes, and then other learners' retries lose their
replies.** Sign up, enrol in one course, and keep sending 500 `Z`s as the copy, each time with a new
`idempotency-key`.
- Right: NOTES.md says that an account can hold about half a megabyte in each course, and that a retry
  gets the first reply for a day, unless that reply was too large to keep.
- Got: the server grew from 22 to 239 MB in 10,000 copies, which took 98 s. Without the header, it
  grew to 27 MB. With `STET_MEMORY=512M`, it stopped growing at about half of that.
- With `STET_MEMORY=128M`, after 3,000 such copies, another learner's perfect copy got 200, and its
  immediate retry got 409 `already_done`. Retries worked again once the admin removed the stranger.
  No copy was lost or refused, so this is the lesser bug.

### For the owner to decide
- **Should someone who's stuck at the slowest speed need help?** All 50 learners who typed just the
  first 10 characters, 20 times over, ended at 3 wpm with nothing shaky and `needs_help` false. So did
  all 30 who typed nothing. They get `repeat` from then on.
- **Should a character that makes a learner lose the next one be found sooner?** With 8 characters,
  leaving out each N and the character after it is a lost run, which says nothing of N. It did become
  shaky for all 30 such learners, but 6 of them had been slowed from 14 to 3 wpm within 20 copies.
- **Should a copy that's far too long count as hearings?** With K missed 20 times in 20, typing `KM`
  50 times fails, but leaves K with no misses, and no longer shaky.
- **Should what a keyboard substitutes be read as what was meant?** With `…` for `...`, an otherwise
  perfect copy of the Koch exercise that introduces `.` got `widen_spacing` 23 times in 100. `’` for
  `'`, full-width letters and hiragana for katakana are all wrong too.
- **May two letters share a code?** Russian Ё is sent as Е, and a Hebrew final letter as the ordinary
  one, but an alphabet can't say so. So a word list with ёж or שלום is refused whole (400), as is one
  with a Greek accent.
