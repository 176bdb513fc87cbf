# Notes

## Open questions about the spec
1. **When is a recording "confirmed"?** Saving an entry and printing "recorded" can't be one step, so
   the power can fail between them. Here an entry is confirmed once it's safe on disk, and
   "recorded" is only printed after that. The one entry that was under way at a crash may therefore
   be in the register, whole, though the clerk never saw the message. The clerk runs that command
   again, and it either records the entry or says that it's already there. That doesn't work for
   `weigh --again`, where the clerk has to look at `list` first. It would if `--again` had to name
   the earlier entry, which is more to type.
2. **Does a correction override a tare with a later date?** Here it doesn't. Every weighing from the
   correction's date on is recomputed, but with the tare in force on its own date, which may be the
   later one.
3. **What if a gross weight is below the tare?** The spec's formula gives a negative net load, and a
   correction can cause one. It's kept as it is, and isn't an overload.
4. **How is a mistyped weighing or permitted load put right?** The spec only corrects tares, so
   neither can be changed or withdrawn. A weighing dated 2062 for 2026 stays for good, and that
   wagon's tares then all have to be recorded with `correct`. The alternatives are an entry that
   withdraws another, and refusing dates in the future.
5. **Are two ids that look alike one wagon?** Here they're compared exactly. `a1` isn't `A1`, and an
   id with a zero-width character, a no-break space inside it or an accent typed another way can be
   added beside its twin. The alternative is for `add` to refuse an id that looks like another.

## Rules that must always hold
1. A weighing's net load is its gross weight minus the tare in force on its date, in whole kilograms.
2. A weighing has an overload finding exactly when its net load exceeds the wagon's permitted load.
3. A correction recomputes every weighing of its wagon on or after its date, and touches no other.
4. No finding changes unnoticed: the report has every finding that changed, and nothing else.
5. After a crash, the register holds exactly what was confirmed, in the order it was confirmed.
6. A confirmed entry is never lost in silence, and a crash never makes the register report a loss.
7. An entry that's refused or cancelled leaves no trace, and no entry can stop the register opening.

## Other rules
- A correction may be dated before the wagon's first tare, or after its last weighing.
- Dates aren't compared with the clock, so one in the future is accepted.
- An id can't be empty, have a control character, or begin or end with a space of any kind. A wagon
  that's already saved with a no-break space or the like at one end can still be used.
- Every weight, and the permitted load, is at least 1 kg.
- A tare or a correction counts as a repeat only while the earlier one is still the tare for that
  date, so going back to a tare that was replaced is a new entry.
- A dry run of a repeated correction is refused, as the correction itself would be.
- If the count of entries is damaged or can't be saved, the command warns and carries on. A register
  with no count gets one from its next command.
- Opening the register can need room for a copy of the log, after a crash and now and then without
  one. Until there is, nothing can be recorded, and `list` and `report` warn that the last entry may
  not be safe yet.
- `list` and `report` write to the register's files too, so copy a read-only backup before using it.
