# Notes

## Rules that must always hold

1. No approval, and no amendment of more than rates, leaves more ground open than is permitted.
2. A cell that wasn't surveyed never counts as restored.
3. After every decision, and every amendment of more than rates, the payments that aren't cancelled
   cover both all that's been released and the remaining work, including the ground that may still
   be dug. Only a cancellation can leave more released than is paid.
4. Extra fill in one place never cancels digging too deep in another.
5. Nothing counts until the right person has signed it: the surveyor for a survey, the ecologist
   for planting, and the county for a decision, a cancellation or any change to the plan. Nobody
   checks their own work.
6. What was signed is never changed or lost. So a payment and its cancellation can always be read,
   and so can every earlier plan.
7. Only the county and a pit's own people can see that pit.
8. Nothing is approved or released while a finished phase stands dug again, or the latest verified
   survey leaves out any of an unfinished phase. This covers only digging that a verified survey
   measured, and a survey may leave out a finished phase.
9. Ground that the latest verified survey found at the top of an unplanned steep bank above
   untouched ground isn't restored. An amendment of more than rates judges the top of a bank again,
   as a survey with the same readings would.
10. A chief can always find everyone who has the county's rights. A dismissed chief can decide
    nothing unless a chief appoints them afresh as an officer, and can never dismiss the chief who
    replaced them.
11. An amendment never makes a cell diggable, and never changes how much counts as dug below the
    floor, now or ever, or without approval.
12. What a pit has been paid is always the sum of its payments that aren't cancelled, and the county
    can always cancel a payment once.
13. No cell loses a season just because a new survey didn't measure its topsoil.

## Other rules

### People

- Anyone may make an account, and it has no rights until the county appoints it by name. The county
  has to make sure whose name it is. Accounts can't be deleted.
- A person keeps one role at a pit for good, even after a dismissal. An officer can't be given a
  role at a pit, and nobody who has had one can become an officer.
- A sitting chief can't be appointed as an officer.
- The list of officers goes by the server's clock when each account was made. So one that's made
  after the clock is set back may be listed before an older one.

### Plans

- Heights are -500 to 5,500 m, topsoil and tolerance up to 10 m, cells 1 to 50 m wide, and rates
  0.01 to 10,000. A plan has up to 1,000 phases, and asks for 1 to 30 seasons.
- A plan is refused if a floor is above the ground or leaves no room for topsoil, a target is too
  steep beside a cell that's to be dug, a cell in phase 0 isn't to stay at its original height, a
  phase number is skipped, or one phase is larger than the permitted area.
- An amendment is judged by the values that it changes. One that sends new rates, and repeats the
  area or a cell as it is, changes only rates. A field that's `null` is the same as one left out.
- A survey that's verified after an amendment raises a finished cell's level even if it was measured
  before it.

### Surveys and planting

- One survey waits for review at a time. It can't be dated before 1970 (UTC) or in the future, and
  has to be later than the last verified one.
- Dug and filled volumes are totals since registration: from the original ground down to the lowest
  that was seen, and from there up to the surface. Untouched ground adds nothing to them.
- Digging too deep is put right by filling that same cell. The volume that was once below the floor
  stays in the figures for good.
- A slope is measured between the centres of cells that share a side or a corner.
- While the server's clock is earlier than a verified or waiting survey, that pit takes no decision,
  inspection, end of a phase, or amendment of more than its rates.
- An inspection is dated when it arrives, and is refused whole if it passes a cell that isn't ready.
- A cell's seasons start again when its phase is approved.
- A pit that was stored before cells had levels takes them from its latest verified survey. That
  survey's slopes are judged again too, by what's untouched now. A top that turns out steep keeps
  its seasons until the next survey.

### The deposit

- A survey or an inspection is recorded even if the work then costs more than the deposit holds. The
  pit shows a shortfall, and ground that's approved may still be dug.
- A cancellation can't be undone.
- A new payment can't have the reference of one at that pit that isn't cancelled, whatever its case
  or the spaces around it. A new reference can't be only white space, or have a control or format
  character (Unicode Cc or Cf). Those are ignored in one that's already stored.
