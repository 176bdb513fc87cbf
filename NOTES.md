# Notes

## Open questions about the spec
1. **May a withdrawal's reason have a mark that changes the direction of text,** such as U+202E? Those
   are default-ignorable, which a reason may have. But they also count as control characters, since
   they can rearrange what `list` shows, so they're exit 2.

## Rules that must always hold
An entry that isn't withdrawn is *standing*.
1. Every standing weighing has a tare in force. Its net load is its gross weight minus the standing
   tare in force on its date, in whole kilograms. A withdrawn entry counts for nothing.
2. A standing weighing has an overload finding exactly when its net load exceeds the wagon's
   permitted load. That's the figure from its latest `permit`, if any, whatever the weighing's date.
3. A correction recomputes every standing weighing of its wagon on or after its date, and touches no
   other.
4. No finding changes unnoticed: the report has every finding that a correction, a withdrawal or a
   `permit` changed, and nothing else. It never loses a line, even about an entry that's since
   withdrawn.
5. After a crash, the register holds exactly what was confirmed, in the order it was confirmed.
6. A confirmed entry is never lost in silence, and a crash never makes the register report a loss.
7. An entry that's refused or cancelled leaves no trace, and no entry can stop the register opening.
8. Nothing vanishes. Each weighing, tare and correction ever recorded is in its wagon's `list` exactly
   once, standing or withdrawn.
9. A withdrawal changes no other wagon, and no weighing dated before the entry that it withdraws.
10. A `permit` alters no gross weight, tare or net load, and no other wagon.
11. A `permit` that has printed "Recorded" survives a crash. One that was cut off and is run again is
    recorded just once, if no other `permit` for that wagon came between.
12. A confirmed entry that's still whole before a cut can be got back, even after a crash while going
    on. What going on discards is kept in the folder. A log that can be seen to be altered is
    never mended.
13. A withdrawn entry's figures are never recorded afresh without `--again`.
14. An existing register opens with the same entries, and its wagons stay usable, whatever their ids
    and reasons.

## Other rules
- An entry is confirmed once it's safe on disk, and "Recorded" is only printed after that. So the one
  entry that was under way at a crash may be in the register, whole, though the clerk saw no message.
- A correction doesn't override a tare with a later date. Each weighing that it recomputes takes the
  tare in force on its own date.
- A correction may be dated before the wagon's first tare, or after its last weighing.
- A gross weight below the tare gives a negative net load, which is kept and isn't an overload.
- Dates aren't compared with the clock, so one in the future is accepted. So is an unlikely weight.
- Ids are compared exactly. `a1` isn't `A1`.
- An id, or the reason for a withdrawal, can't be empty, have a control character, or begin or end
  with a space of any kind. A reason may have invisible characters, but not just those and spaces.
- Every weight, and the permitted load, is at least 1 kg.
- A tare or a correction counts as a repeat only while it has the figures of the standing tare for
  that date. So going back to a tare that was replaced is a new entry, unless a withdrawal has already
  brought that tare back.
- Withdrawn figures are refused with the number of the latest such withdrawal. A repeat of a standing
  entry is named before that, and any other reason for refusing them after it.
- A dry run is refused whenever the correction or the withdrawal itself would be.
- Only a weighing, a tare or a correction can be withdrawn, under its own wagon, and only once. A
  second try is refused whatever its reason, and names the withdrawal.
- A tare can't be withdrawn if a standing weighing would be left with none. The refusal names the first
  such weighing in `list`.
- When a tare is withdrawn, "recomputed" counts the standing weighings on or after its date, even
  those that have another tare.
- Withdrawing a weighing adds a line to the report only if it was overloaded.
- `list` names a wagon's latest `permit` even if that went back to the figure from `add`.
- An entry number that's too large for 64 bits is a mistake in the command line, as such a weight is.
- If the count of entries is damaged or can't be saved, the command warns and carries on.
- A cut that takes no counted entry doesn't stop a command. If the log has to be rewritten because of
  it, the command warns.
- Going on from a cut needs room for what it keeps. Until there is, every command stops with exit 3.
- Opening the register can need room for a copy of the log, after a crash and now and then without
  one. Until there is, nothing can be recorded, and `list` and `report` warn that the last entry may
  not be safe yet.
- `list` and `report` write to the register's files too, so copy a read-only backup before using it.
