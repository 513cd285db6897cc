# Notes

## Open questions about the spec
- **What do the two servers send?** The spec names no API, so README.md defines one. A real
  dealer's or manufacturer's may need changes to src/dealer.stet or src/maker.stet.
- **Does a replacement reopen a finished repair?** Only if it says `redo`. Otherwise the earlier
  repair stands, and closes the replacement too.
- **What if a required fix doesn't cover the car?** It isn't done, since it may be for equipment
  that the car lacks. The fix that requires it goes ahead, and the sheet says so.
  It doesn't wait for what the skipped fix requires or replaces either, even if the car is owed that.
- **What if the repair history can't be fetched?** The spec only speaks of build details. The car is
  unchecked here too, since assuming no repairs would have finished work done again.
- **What if a fix requires the one that it replaces, and the car never had that?** It's on hold, even
  if the earlier fix doesn't cover the car. Nothing says whether to do both or just the later one.
  The same goes if it requires that fix through others: B requires A, and A's replacement requires B.
- **Should an empty list of campaigns be believed?** It is, so every car with build details and a
  history is clear. If the manufacturer always has some, those cars could be unchecked instead.
- **Is a factory or an option that no campaign names a mistake?** It's taken as it is, so a car from
  `KOELN` is clear of a campaign for `KÖLN`. Catching that needs a list of the valid codes.
- **What if a campaign has a completed repair and also an open or a canceled one?** It's closed. The
  history has no dates, so a repair that was reopened can't be told from a stale work order.
- **How long may a server take?** A list may have 1,000 pages, and each try 10 s. The run has no
  deadline, so a server that stops answering costs 30 s for every 8 cars before the report comes.

## Rules that must always hold
1. A car is never shown as clear unless it was really checked. If its build details couldn't be
   fetched, it's marked unchecked.
2. A finished repair never closes a later campaign that says it must be redone.
3. The first and the last car of a serial range are covered, and their neighbors outside it aren't.
4. No open recall goes missing: the sheet has its fix, or the fix that replaces it.
5. A fix is never scheduled before one that it requires.
6. A dismantling step that several fixes share is counted once.
7. Every booking of the day appears in the report, once.
8. No campaign is on a car's sheet twice, and its parts are counted in full.
9. A fix is on hold only for an unlisted requirement or a circle, its own or that of a fix that it
   waits for.

## Other rules
- A repair that was done under a replacement closes the campaigns that it replaces.
- A replacement has its own `requires`, and doesn't inherit those of the fix that it replaces.
- A job whose required fix has been replaced waits for the replacement, if the car is owed that. But
  if the car has had the required fix, the job doesn't wait for a replacement that depends on it,
  directly or through other jobs, or that's the job itself.
- A required fix counts as done if any finished repair closes it: its own, a replacement's, or an
  earlier one that still stands.
- If campaigns allow different times for the same dismantling step, the longest counts.
- Parts are never shared: two fixes that each need a clip get two.
- Cars are listed by their first booking's time. A car that's booked twice in a day gets one sheet.
- A campaign or a booking that's repeated exactly, as when a list shifts between pages, counts once,
  with or without a VIN. Bookings that differ in any way are all shown, even if they share an id.
- Each booking without a VIN counts as a car of its own.
- Fixes keep the manufacturer's order, except where one has to wait for another.
- One bad campaign leaves every car unchecked, since it might have covered any of them. That's one
  that's malformed, has no batch or a backward range, is listed twice with different details, or
  replaces itself, even through others.
- A malformed booking stops the report, unless all that's wrong is a missing or blank VIN.
- A car that's unchecked for want of its history is shown with the campaigns that cover it.
