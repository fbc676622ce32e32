# Notes

## Rules that always hold
1. If I drop one character, that's one mistake, and the rest of my line is still right.
2. I'm never sent a character that I haven't been introduced to, and each one keeps the sound that
   it was introduced with.
3. From one of my copies to the next, I never get both more characters and more speed. A speed that I
   chose under an earlier build stands, though, even if I had a new character then.
4. A dash lasts exactly three dots, at every speed.
5. What I lost by falling behind is never held against me as a confusion.
6. Each exercise is marked once, and a copy that was acknowledged is never lost.
7. Only I and the instructors see my results, only I change them, and only instructors change a
   course.
8. While one of my characters is shaky, I never get a new character, tighter spacing or `review`,
   and only copying it correctly makes it stop being shaky. A failed copy with an extra character
   never lowers its misses.
9. Nothing in a lost run ever makes a character shaky.
10. A copy whose only mistakes are misses of one character never slows me down.
11. Choosing my spacing never changes how a character sounds, or the text that my copy is marked
    against.
12. My choice of spacing changes nothing for anyone else, or in my other courses.

## Other rules
- A lost run needs two sent characters in a row that weren't caught, at least one of them missed. It
  takes in the mistakes on either side, as far as two correct characters in a row. Each character
  in it that's wrong or missed is one of its `mistakes`, and guesses in it aren't confusions.
- A stretch whose only mistakes are misses (left out or `*`) of one and the same character is a lost
  run only if the copy has another that's more than that. Otherwise those are single misses. An extra
  character is another mistake, so with one it's a run.
- Outside a lost run, wrong characters in a row are each a confusion.
- A copy doesn't say which characters were guesses, so rule 5 can fail for someone who guesses. If 10
  characters are lost and 7 guessed, a false confusion shows in about 50% of copies with 2 characters
  learned, 30% with 5 and 10% with 12. The opposite happens too: with 2 characters, someone who mixes
  up 15% and misses none is shown a lost run in about one copy in seven.
- A space isn't a character, and those in a copy are ignored. A typed `i` is always `I`, so an
  alphabet's `İ` has to be typed as a capital. What a keyboard substitutes, such as `…` for `...`,
  counts as wrong.
- Where a copy can be read in several ways, it gets the fewest mistakes, then the most correct
  characters, then the fewest unbroken stretches of mistakes. So two swapped characters are one extra
  and one dropped.
- An accent that's typed after its letter makes one character with it, unless the accent is a
  character of its own: in the exercise, for a copy, or in the alphabet, for a word or a teaching
  order. Then the two are read apart, even if the keyboard has joined them, as it does in ガ. That goes for
  the marks ゛ and ゜ (U+309B and U+309C) as well as their combining forms.
- A confusion counts toward a drill in either direction, but only once both characters have been
  introduced. Passing a drill clears that pair's count.
- Each time a character is sent outside a lost run is a hearing of it, which is missed if it was left
  out, typed as `*` or confused. A learner's last 20 hearings of each character are remembered, even
  once their copies aren't, until the learner leaves the course. Someone who enrolled before hearings
  were remembered starts with those in their kept copies, as they were first counted.
- In a failed copy with an extra character, even a `*` or one in a lost run, a correct mark isn't a
  hearing of a character that was shaky before that copy. Its misses and confusions still count.
- Old copies are shown by today's rules, but a report card is never recounted.
- A character is shaky while at least five of those hearings were missed. The shakiest has the most
  misses, and on a tie it's the one introduced first. A copy's hearings count before its next step is
  chosen.
- A failed copy fell behind if its mistakes in lost runs, leaving out those where the shakiest
  character was sent, are at least half of all its mistakes.
- Unless the learner fell behind or a drill is due, the shakiest character is relearned, at the same
  speed, even after a pass. That exercise has exactly 20 of it and 30 of the learner's others.
- A learner needs help while some shaky character was in the `focus` of at least three `relearn` or
  `drill` exercises among their kept copies. They also need it while their last ten copies in the
  course all failed, which takes at least ten.
- A course's list of characters counts only its present learners. The character that's shaky for most
  of them comes first, and ties go by Unicode order.
- A learner starts with the first two characters of the teaching order. An exercise has 50
  characters, or enough whole words to reach 50, and never expires.
- Words are sent only if at least five can be spelled with the learner's characters. Otherwise it's
  groups.
- Characters always sound at one speed, and only the gaps between them change (Farnsworth spacing).
  So tighter spacing is the rise in speed that never comes together with a new character.
- Speeds are 3 to 80 wpm. Unless a course gives others when it's made or revised, its character speed
  is 20, and its effective speed is 8 or its character speed, whichever is lower.
- At 3 wpm, falling behind gives `repeat` with groups of three.
- A learner may choose any whole effective speed from 3 to their own character speed. That changes
  only the gaps of their open exercise, and isn't a copy or spacing's turn. A copy is recorded at the
  speed that's in force when it's sent, and the coach goes on from there.
- While a character is shaky, choosing a speed above the present one gets 409 `shaky`, even if it's
  to undo a lower choice.
- Until the exercise that brings a new character has been copied, raising the speed above the last
  copy's gets 409 `new_character`. A learner's first two characters aren't new in that sense.
- A choice gets 401 or 404 before 400, and 400 before either 409.
- Only a learner's last 20 copies in each course are kept, and sticking points come from those. A
  character is weak if it was missed at least twice and over a tenth of the time, outside lost runs.
  A confusion is listed once it has happened twice.
- A copy of anything but the open exercise gets 409 `not_open`. A retry with the same
  `idempotency-key` header gets the first reply, for a day, even if the learner has since left the
  course. If that reply was too large to keep, as with 1,500 marks, it gets 409 `already_done`.
- Anyone who can reach the service may sign up as a learner, and only the admin appoints instructors.
  So a stranger who enrols keeps a course from being deleted until the admin removes them. One
  address may make 600 accounts an hour.
- An account's kept copies take up to about half a megabyte of memory in each course, and the replies
  that are kept for its retries take more. With a new `idempotency-key` each time, 2,000 long copies
  took the server from 21 to 70 MB.
- It's one club, so each instructor may edit every course and see every learner.
- The admin may delete their own account. Starting the server with another `ADMIN_NAME` makes a new
  admin, and starting it with the same one doesn't. A new admin can't remove or dismiss the old one.
- An alphabet's entries are single Unicode characters with different codes, so a prosign needs a
  stand-in such as `=`. `*` can't be one. The teaching order may leave some out. Two letters can't
  share a code, as Russian Е and Ё do.
- A revised course's speeds apply only to those who enrol later, its teaching order to each learner's
  next new character, and its codes at once. A revision that changes the code of a character that
  any of its present learners has been introduced to is refused (409). To correct such a code, the
  instructor makes a new course, or those learners leave this one first.
- While a course has learners, neither it nor any of its characters can be removed (409).
- A word list is refused whole if a word has a character that's outside the alphabet.
- The limits are 200 courses, 200 characters in an alphabet, 12 dots and dashes in a code, 100
  characters in a title or a list's name, 20 word lists in a course, 5,000 words in a list, 30
  characters in a word, and 500 characters in a copy.
