# Reviews

## 2027-01-08, at 135686f

### What was tried
All of it ran against the built server, and found nothing but what's listed below.
- 8,000 copies by 20 learners, with choices of speed among them, against a separate model of the
  table of next steps, the report card, `shaky` and `needs_help`. They agreed on every one.
- Twenty or so ways of falling behind or slipping, 80 to 300 times each, with 2 to 5 characters.
- Odd speeds, bodies, member names, list names and typed text, and Japanese and Korean alphabets.
- A stranger, another learner and a dismissed instructor, retries, copies racing with choices,
  paging, a second server on the same data, a kill, and a journal that was cut short.
- The largest word list (0.8 s at worst), and 200 learners with 20 of the longest copies each.

### Bugs, worst first
Exercises are random, so each bug has a recipe as well as an example.

**1. One slip in a copy that stops halfway can make a well-copied character shaky.** As a new
learner in the Koch course, type the first 25 characters with one of them wrong, and stop.

    sent   KMKMM KKKMM MKMKM KKKKM KKKMM MKMKM KKMMM KKMMM MMKKK KMKMM
    typed  KMKMM MKKMM MKMKM KKKKM KKKMM

- Right: one confusion of K, one lost run of the last 25, nothing shaky, and `widen_spacing`. SPEC.md
  says that confusions are told from lost runs, and rule 9 that a lost run makes nothing shaky.
  Every M before the stop was copied correctly.
- Got: no confusion, lost runs at 5 and 45, `dropped` of `MMMMMMM`, M shaky, and `relearn` of M at the
  same speed. Much of what was typed is called lost, and much of what wasn't is called correct.
- A character became shaky in 51 of 300 such copies with 2 characters, 4 with 3 and 1 with 5. Without
  the slip, it never did. This reading has the fewest mistakes (25 against 26), as NOTES.md asks, so
  that rule and rule 9 disagree here.

**2. Typing too many `*` gives a confusion to someone who never typed a wrong character.** Lose
characters 21 to 23 and type five `*` for them, copy the next five, lose five more, and copy the rest.

    sent   MMKKM KMKKM KMKKM MMKMK KMKKK MMKMK MMMMK KMKMK KKMMM KKKMM
    typed  MMKKM KMKKM KMKKM MMKMK ***** KKMMK MK KMKMK KKMMM KKKMM

- Right: no confusions, by rule 5. README.md called that proved for anyone who "leaves characters out
  or types `*`, and never guesses". Someone who is behind can't count what went by.
- Got: a confusion of M with K. One showed in 40 of 300 such copies with 2 characters, 23 with 3 and
  10 with 5. With exactly three `*`, none did.

**3. A perfect copy fails if the alphabet's voicing mark is ゛ (U+309B).** That's the mark as it's
written by itself. Make a course of `{"カ": ".-..", "゛": ".."}`, and copy it perfectly, with each
カ゛ typed as ガ.
- Right: no mistakes. NOTES.md says that an accent that's a character of its own is read apart, "even
  if the keyboard has joined them, as it does in ガ".
- Got: 28 mistakes, four lost runs and `widen_spacing`. The word ガ is also refused from that course's
  word lists (400). Both work if the alphabet has the combining mark, U+3099.
- Korean is the same: with ㄱ and ㅏ as the alphabet, typing 가 for ㄱㅏ gave 24 mistakes.

### For the owner to decide
README.md or NOTES.md names each of these gaps, or one beside it. Each was tried, and could hurt a user.
- **Should a beginner who loses the end of every group be slowed down?** Typing three characters and
  `**` for each group gave a shaky character and `relearn`, at the same speed, in 223 of 300 copies
  with 2 characters. With 5, it gave `relearn` in 56. Runs like KK count as single misses.
- **Are false confusions from guessing acceptable?** Losing 10 characters and guessing 7 gave one in
  140 of 300 copies with 2 characters, as NOTES.md says. In 10 of the 300, a drill followed.
- **Should a shaky learner be able to undo a choice of speed?** One who goes from 8 to 3 wpm gets 409
  for 8, and even for 4, until nothing is shaky. The ticket allows any speed in range.
- **May a new character be first copied at a much higher speed?** A learner earned U at 3 wpm, chose
  20, and had that exercise recorded at 20. SPEC.md says that the two never rise in the same step.
- **Should anyone be able to sign up and enrol?** Any learner keeps a course from being deleted, and
  the codes of its first two characters from being corrected. Only the admin can remove them.
- **Should a new admin be able to remove the old one?** After a start with another `ADMIN_NAME`,
  removing or dismissing the old admin gets 403 `outranked`, and they still see everyone's results.
  If that name is already a member's, no admin is made, and only the log says so.
- **Should a typed `i` count as `İ` where the alphabet has one?** A perfect copy in Turkish lower case
  got 26 mistakes and a drill.
