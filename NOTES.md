# Notes

README.md explains the terms, such as skipped, lost run and shaky.

## Rules that always hold
1. If I drop one character, that's one mistake, and the rest of my line is still right.
2. I'm never sent a character that I haven't been introduced to, and each one keeps the sound that
   it was introduced with.
3. From one of my copies to the next, I never get both more characters and more speed. A speed that I
   chose under an earlier build stands, though, even if I had a new character then.
4. A dash lasts exactly three dots, at every speed.
5. What I lost by falling behind is never held against me as a confusion, and nothing in a lost run
   ever makes a character shaky.
6. Each exercise is marked once, and a copy that was acknowledged is never lost.
7. Only I and the instructors see my results, only I change them, and only instructors change a
   course.
8. While one of my characters is shaky, I never get a new character, tighter spacing or `review`,
   and only copying it correctly makes it stop being shaky. A failed copy with an extra character
   never lowers its misses.
9. A copy whose only mistakes are skips of one character never slows me down.
10. Choosing my spacing never changes how a character sounds, or the text that my copy is marked
    against. It changes nothing for anyone else, or in my other courses.

## Other rules

### Reading what's typed
- An accent that's typed after its letter makes one character with it, unless the accent is a
  character of its own: in the exercise, for a copy, or in the alphabet, for a word or a teaching
  order. Then the two are read apart, even if the keyboard has joined them, unless the joined form is a
  character of its own too. So ガ is カ and its mark, whether the alphabet has ゛ and ゜ (U+309B and
  U+309C) or their combining forms.
- No other look-alikes are matched. What a keyboard substitutes, such as `…` for `...`, counts as wrong.
  So does a half-width kana, or a typed ゛ where the alphabet has only the combining mark. Korean letters
  such as ㄱ and ㅏ have to be typed apart, since 가 is another character.
- A typed `i` is always `I`, so an alphabet's `İ` has to be typed as a capital.

### Marking
- Of the readings with the fewest mistakes, a copy gets the one with the most correct characters, and
  then the fewest unbroken stretches of mistakes. So two swapped characters are one extra and one dropped.
- A lost run's `mistakes` are the characters in it that were missed. An extra character isn't one of
  those, but it does make a run more than skips of one character.
- Outside a lost run, wrong characters in a row are each a confusion.
- A copy of anything but the open exercise gets 409 `not_open`. A retry with the same
  `idempotency-key` header gets the first reply, for a day, even if the learner has since left the
  course. If that reply was too large to keep, as with 1,500 marks, it gets 409 `already_done`.

### Coaching
- A learner starts with the first two characters of the teaching order. An exercise has 50
  characters, or enough whole words to reach 50, and never expires.
- Words are sent only if at least five can be spelled with the learner's characters. Otherwise it's
  groups.
- A confusion counts toward a drill in either direction, but only once both characters have been
  introduced. Passing a drill clears that pair's count.
- Hearings outlast their copies, until the learner leaves the course. A copy's hearings count before its
  next step is chosen. Even an extra `*`, or an extra character in a lost run, keeps a failed copy's
  correct marks from counting for a shaky character.
- The shakiest character has the most misses, and on a tie it's the one introduced first.
- Only a learner's last 20 copies in each course are kept, and sticking points come from those. A
  character is weak if it was missed at least twice and over a tenth of the time, outside lost runs.
  A confusion is listed once it has happened twice.
- A course's list of characters counts only its present learners. The character that's shaky for most
  of them comes first, and ties go by Unicode order.

### Speeds
- Speeds are 3 to 80 wpm. Unless a course gives others when it's made or revised, its character speed
  is 20, and its effective speed is 8 or its character speed, whichever is lower.
- At 3 wpm, falling behind gives `repeat` with groups of three.
- A copy is recorded at the speed that's in force when it's sent. A choice of speed doesn't use up
  spacing's turn, or give it another.
- 409 `shaky` applies even to undoing a lower choice. 409 `new_character` doesn't apply to a learner's
  first two characters. A choice gets 401 or 404 before 400, and 400 before either 409.

### Courses
- An alphabet's entries are single Unicode characters, so a prosign needs a stand-in such as `=`. `*`
  can't be one. Two letters can't share a code, as Russian Е and Ё do. The teaching order may leave some
  out.
- A revised course's speeds apply only to those who enrol later, its teaching order to each learner's
  next new character, and its codes at once.
- While a course has learners, neither it nor any of its characters can be removed, and a character that
  any of them has met keeps its code (409). To correct such a code, the instructor makes a new course, or
  those learners leave this one first.
- A word list is refused whole if a word has a character that's outside the alphabet.

### Members
- Anyone who can reach the service may sign up as a learner. So a stranger who enrols keeps a course from
  being deleted until the admin removes them.
- It's one club, so each instructor may edit every course and see every learner.
- The admin may delete their own account. Starting the server with another `ADMIN_NAME` makes a new
  admin, and starting it with the same one doesn't. A new admin can't remove or dismiss the old one.

### Limits
- The limits are 200 courses, 200 characters in an alphabet, 12 dots and dashes in a code, 100
  characters in a title or a list's name, 20 word lists in a course, 5,000 words in a list, 30
  characters in a word, 500 characters in a copy with its spaces, and 200 learners in a page. One address
  may make 600 accounts an hour.
- An account's kept copies take memory, and so do the replies that are kept for its retries. With a new
  `idempotency-key` each time, 2,000 long copies took the server from 21 to 70 MB.
