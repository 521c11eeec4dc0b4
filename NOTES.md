# Notes

## Open questions
- **What counts as "consistently in one direction"?** Here, one adjuster is the higher on at least
  four in five of the pair's fences, and on average too. A tie counts as a fence on which neither is
  higher. There's no least size for a step, so three fences that are each one point apart make a
  pattern, and the supervisor is shown how small it is.
- **May a pattern's three fences come from different storms?** Each fence lies within one storm. A
  storm's screen counts only its own fences, and the Pairs screen adds up those of several storms.
- **May an adjuster know that a square is taken?** Here they may, so that two people don't drive to
  the same field. They aren't told its crop, its loss, its note or whose it is.
- **Does a second look have to be blind?** Here it needn't be, since on a small crew everyone may
  have seen the map by then. The supervisor is told who has, and each result says whether it was.
- **Can a final estimate be corrected?** Not here, even for a slip of the finger, since its adjuster
  has seen the neighbors by then. A second look records a better figure beside it. A field that
  was made final on the wrong square keeps that square from its real adjuster for good, and one
  person can take a whole map in that way. The alternative is to let a supervisor void an estimate.
- **Are supervisors trusted with their own work?** Here they are. One who was promoted after
  finishing a storm can see and withdraw a second look at their own field. Any supervisor can invite
  a second address of their own, and report from it with the map in view. The alternatives are to
  leave a supervisor's own fields to the others, and to have only admins invite.
- **May two storms have the same name and date?** Here they may, and they can't be merged. If one
  hail is opened twice, its fields aren't compared across the two, and an adjuster who finishes one
  can read it while reporting the other. The alternative is to refuse the second.
- **May two people have the same name?** Here they may, and only People tells them apart, so a pair
  can read "Sue reads higher than Sue". Nobody can change a name once its invitation is accepted.
  The alternative is to refuse a name that's in use, and let supervisors correct one.
- **Should a supervisor who was disabled be shut out of the storms that they missed?** Here a
  demotion goes by the storms that have final estimates on that day, even if the person couldn't
  sign in to see them. So demote someone before disabling them, if they may come back as an
  adjuster. The alternative is to save when each person was disabled.
- **May drafts be cleared while their adjuster is still at work?** Here that's refused only if the
  number of drafts has changed since the supervisor saw it, so one that was just edited is cleared.
  The adjuster isn't told. The alternative is to save when they last wrote, and show that.
- **Which time zone is the crew in?** The server doesn't know, so on the prairie it accepts
  tomorrow's date for most of the day. It accepts any past date too, such as the year 26 for 2026.

## Rules that always hold

### Who may see and do what
| Person | May see | May do |
|-|-|-|
| A visitor | Nothing | Sign in. Nobody joins without an invitation, since a second account would let an adjuster peek |
| An adjuster who is still reporting a storm | Their own estimates, and which squares are taken | Report, change and remove their own drafts, and make them final |
| An adjuster who is final in a storm | Everyone's final estimates there, and the steps between them | Nothing more in that storm |
| Anyone who is sent for a second look | Where the field is, and what they found themselves | Record what they found, once |
| A supervisor | Final estimates, steps, pairs, second looks, and how many drafts each adjuster has | Open storms, pick fields for a second look, clear abandoned drafts, and invite adjusters |
| An admin | The same as a supervisor | That, and give roles |

### Estimates
1. Nobody sees another's estimate in a storm while they can still add or change one of their own there. That holds across a change of role, which applies even to a request that's still arriving.
2. Nobody sees another's draft, not even a supervisor.
3. Nobody writes an estimate in another's name, or changes another's. A supervisor may only clear drafts.
4. Final is final. A final estimate is never changed or removed, and its adjuster adds no more to that storm.
5. Nobody else can make an adjuster's drafts final. Nobody is final in a storm without a field there, except a supervisor who was demoted after it had final estimates.
6. A field has one estimate in each storm. It's a loss of 0 to 100 percent, on that storm's map.
7. Only a supervisor opens, changes or deletes a storm, and not one in which they have drafts.

### Comparing
8. Two fields are compared only if they share a side, have the same crop and are in the same storm. A shared corner isn't enough.
9. A fence counts toward a pair only if the adjuster changes there, and it counts once.
10. A pattern needs at least three such fences.
11. Only a supervisor is shown pairs and patterns.

### Second looks
12. Only a supervisor picks a field for a second look, and only one whose estimate is final.
13. Nobody takes a second look at their own field.
14. Only the person who was sent records the result, and it's never changed or removed.
15. A second look never replaces the first estimate, and isn't compared across fences.

## Other rules that a user would notice
- A storm's map has up to 26 columns, A to Z from the west, and up to 40 rows, numbered from the north.
- A storm can't have a date that hasn't yet begun anywhere on earth. Once it has a field, its map can grow but not shrink, and it can't be deleted.
- A loss is a whole percent. The crop comes from a list with no "other", since two others needn't be alike.
- An adjuster makes all of their drafts for a storm final at once, and needs at least one. The page doesn't let them while a field's form has unsaved changes, or a save is on its way.
- Supervisors don't report fields. One who was promoted with drafts in a storm stays an adjuster there until those are final or gone.
- A supervisor who becomes an adjuster can't report in a storm whose estimates they could already see. One who hasn't accepted their invitation has seen none.
- A step of 10 points or more is drawn boldly. That has no part in deciding a pattern.
- A pattern whose fences all touch one field comes with a caution.
- A season is the calendar year of a storm's date.
- A storm suggests up to five fields for a second look: those not yet picked whose fences add the most points to its patterns.
- A field has one second look in each storm, which can be withdrawn or given to someone else until it's recorded. A supervisor may take one.
- An adjuster isn't told that their own field was picked, or what was found.
- Clearing an adjuster's drafts deletes them unread, and frees their squares.
- Escape or a tap outside a dialog asks before it discards what was entered there. Cancel doesn't ask.
