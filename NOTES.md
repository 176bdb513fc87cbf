# Notes

## Open questions about the spec
1. **When is a recording "confirmed"?** Saving an entry and printing "recorded" can't be one step, so
   the power can fail between them. Here an entry is confirmed once it's safe on disk, and
   "recorded" is only printed after that. The one entry that was under way at a crash may therefore
   be in the register, whole, though the clerk never saw the message. The clerk runs that command
   again, and it either records the entry or says that it's already there.
2. **Does a correction override a tare with a later date?** Here it doesn't. Every weighing from the
   correction's date on is recomputed, but with the tare in force on its own date, which may be the
   later one.
3. **What if a gross weight is below the tare?** The spec's formula gives a negative net load, and a
   correction can cause one. It's kept as it is, and isn't an overload.
4. **How is a mistyped weighing or permitted load put right?** The spec only corrects tares, so
   neither can be changed or withdrawn.

## Rules that must always hold
1. A weighing's net load is its gross weight minus the tare in force on its date, in whole kilograms.
2. A weighing has an overload finding exactly when its net load exceeds the wagon's permitted load.
3. A correction recomputes every weighing of its wagon on or after its date, and touches no other.
4. No finding changes unnoticed: the report has every finding that changed, and nothing else.
5. After a crash, the register holds exactly what was confirmed, in the order it was confirmed.
6. A confirmed entry is never lost in silence, and a crash never makes the register report a loss.
7. An entry that's refused or cancelled leaves no trace, and no entry can stop the register opening.

## Other rules
- A correction may be dated before the wagon's first tare, or after its last weighing.
- Dates aren't compared with the clock, so one in the future is accepted.
- Wagon ids are compared exactly, so `a1` isn't `A1`. An id can't be empty, have a control
  character, or begin or end with a space.
- Every weight, and the permitted load, is at least 1 kg.
- A tare or a correction counts as a repeat only while the earlier one is still the tare for that
  date, so going back to a tare that was replaced is a new entry.
- A dry run of a repeated correction is refused, as the correction itself would be.
- If the count of entries is damaged or can't be saved, the command warns and carries on. A register
  with no count gets one from its next command.
- Recovering from a crash can need room for a copy of the log. Until there is, nothing can be
  recorded, and `list` and `report` warn that the last entry may not be safe yet.
