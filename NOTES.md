# Notes

## Open questions about the spec
There are none.

## Rules that must always hold
An entry that isn't withdrawn is *standing*. One that's withdrawn counts for nothing.
1. Every standing weighing has a tare in force. Its net load is its gross weight minus the standing
   tare in force on its date, in whole kilograms.
2. A standing weighing has an overload finding exactly when its net load exceeds the wagon's
   permitted load. That's the figure from its latest `permit`, if any, whatever the weighing's date.
3. An entry changes only its own wagon. A correction recomputes every standing weighing on or after
   its date, and touches no other. A withdrawal changes no weighing dated before the entry that it
   withdraws. A `permit` alters no gross weight, tare or net load.
4. No finding changes unnoticed: the report has every finding that a correction, a withdrawal or a
   `permit` changed, and nothing else. It never loses a line, even about an entry that's since
   withdrawn.
5. Nothing vanishes. Each weighing, tare and correction ever recorded is in its wagon's `list`
   exactly once, standing or withdrawn.
6. A withdrawn entry's figures are never recorded afresh without `--again`.
7. After a crash, the register holds exactly what was confirmed, in the order it was confirmed, and
   reports no loss. An entry is confirmed once it's safe on disk, and "Recorded" is only printed
   after that. A `permit` that was cut off and is run again is recorded just once, if no other
   `permit` for that wagon came between.
8. A confirmed entry is never lost in silence. One that's still whole before a cut can be got back,
   even after a crash while going on, and what going on discards is kept in the folder. A log that
   can be seen to be altered is never mended.
9. An entry that's refused or cancelled leaves no trace. One that was saved, even by an earlier
   version, opens as it was and never stops the register opening or its wagon being used, whatever
   its id or reason.

## Other rules
- A correction may be dated before the wagon's first tare, or after its last weighing.
- Every weight, and the permitted load, is at least 1 kg. An unlikely one is accepted, but a weight
  or an entry number that's too large for 64 bits is exit 2.
- A gross weight below the tare gives a negative net load, which is kept and isn't an overload.
- Ids are compared exactly. `a1` isn't `A1`.
- An id or a reason is exit 2 if it's empty, has a control character, or begins or ends with a space
  of any kind. A mark that changes the direction of text, such as U+202E, counts as a control
  character. A reason may have other invisible characters, but not just those and spaces.
- If figures could be refused for several reasons, a repeat of a standing entry is named first, then
  the latest withdrawal of those figures, and then any other reason.
- A dry run is refused whenever the correction or the withdrawal itself would be.
- When a tare can't be withdrawn, the refusal names the first weighing in `list` that needs it.
- For a correction or a withdrawn tare, "recomputed" counts the standing weighings on or after its
  date, even those that have another tare.
- Withdrawing a weighing adds a line to the report only if it was overloaded.
- `list` names a wagon's latest `permit` even if that went back to the figure from `add`.
- If the count of entries is damaged or can't be saved, the command warns and carries on.
- A cut that takes no counted entry doesn't stop a command. If the log has to be rewritten because of
  it, the command warns.
- Going on from a cut needs room for what it keeps. Until there is, every command stops with exit 3.
- Opening the register can need room for a copy of the log, after a crash and now and then without
  one. Until there is, nothing can be recorded, and `list` and `report` warn that the last entry may
  not be safe yet.
- `list` and `report` write to the register's files too, so copy a read-only backup before using it.
