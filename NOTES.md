# Notes

## Open questions
- **Who may join?** The spec says "members of a shortwave club" and nothing of admission. Anyone who
  can reach the service may sign up as a learner. Only the admin appoints instructors.
- **Are instructors kept apart?** They aren't: it's one club, so each may edit every course and see
  every learner.
- **What is "speed"?** Characters always sound at one speed, and only the gaps between them change
  (Farnsworth spacing). So tightening the spacing is the rise in speed that never comes together
  with a new character.
- **Is a space a character?** No. Spaces in a copy are ignored, or a dropped one-letter word would
  be two mistakes.

## Rules that always hold
1. If I drop one character, that's one mistake, and the rest of my line is still right.
2. I'm never sent a character that I haven't been introduced to.
3. I never get more speed and more characters in the same step.
4. A dash lasts exactly three dots, at every speed.
5. What I lost by falling behind is never held against me as a confusion.
6. Each exercise is marked once, and a copy that was acknowledged is never lost.
7. Only I and the instructors see my results, only I change them, and only instructors change a
   course.
