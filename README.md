# Wagon Tare Register

Keeps a rail yard's wagons, tares and gross weighings in files that survive a power cut. It works
out each weighing's net load and overload finding, and recomputes them when a tare is corrected
after the fact. A mistaken entry can be withdrawn, and stays on show. A mistyped permitted load can
be put right.

Build it with `stet build -o tmp/wagons`, and put that file on your PATH.

## Using it
Dates are YYYY-MM-DD, and weights are whole kilograms.

    $ wagons add W1 60000
    Recorded entry 1: wagon W1, permitted load 60000 kg
    $ wagons tare W1 2026-03-01 20000
    Recorded entry 2: wagon W1, tare 20000 kg from 2026-03-01
    $ wagons weigh W1 2026-03-04 79950
    Recorded entry 3: wagon W1 on 2026-03-04, gross 79950 kg, tare 20000 kg, net 59950 kg, ok
    $ wagons weigh W1 2026-03-18 79950
    Recorded entry 4: wagon W1 on 2026-03-18, gross 79950 kg, tare 20000 kg, net 59950 kg, ok
    $ wagons correct W1 2026-03-10 19800
    Recorded entry 5: wagon W1, tare corrected to 19800 kg from 2026-03-10
    Weighings recomputed: 1, net loads changed: 1, findings changed: 1
    Weighing  Date        Old net  New net  Overload
           4  2026-03-18    59950    60150  RAISED
    $ wagons list W1
    Wagon W1, permitted load 60000 kg

    Entry  From         Tare
        2  2026-03-01  20000
        5  2026-03-10  19800

    Entry  Date        Gross   Tare    Net  Finding
        3  2026-03-04  79950  20000  59950  ok
        4  2026-03-18  79950  19800  60150  OVERLOAD by 150 kg
    $ wagons report
    Correction  Wagon  Effective    Tare  Weighing  Date        Old net  New net  Overload
             5  W1     2026-03-10  19800         4  2026-03-18    59950    60150  RAISED
    $ wagons withdraw W1 5 "Meant for W2"
    Recorded entry 6: wagon W1, entry 5 withdrawn, tare 19800 kg from 2026-03-10
    Weighings recomputed: 1, net loads changed: 1, findings changed: 1
    Weighing  Date        Old net  New net  Overload
           4  2026-03-18    60150    59950  cleared
    $ wagons permit W1 61000
    Recorded entry 7: wagon W1, permitted load corrected from 60000 kg to 61000 kg

- **`add`** refuses an id with an invisible character (one that Unicode calls default-ignorable),
  such as a byte order mark. Letters that merely look alike, such as a Latin and a Cyrillic A, still
  make two wagons.
- **The tare in force** on a day is the one with the latest date up to that day. If several have
  that date, it's the last one recorded. A weighing with no tare in force is refused.
- **`tare`** never changes a weighing, so it's refused if the wagon has one on or after its date.
  Use **`correct`** for that. With `--dry-run`, it shows what would change and records nothing.
- **`withdraw WAGON ENTRY REASON`** takes back a weighing, a tare or a correction, which then counts
  for nothing. Entries that aren't withdrawn are *standing*. Each weighing takes the standing tare in
  force, which may be one that had been replaced, and a tare can't be withdrawn if a standing
  weighing has no other. `list` shows withdrawn entries in a third table, with their reasons. To
  undo a withdrawal, enter the figures again with `--again`. Without that, `weigh` refuses the wagon,
  date and weight of a withdrawn weighing, and `tare` and `correct` refuse those of a withdrawn tare
  or correction. `withdraw` has `--dry-run` too.
- **`permit WAGON KG`** replaces the permitted load with the figure that `add` should have had. So it
  has no date, and all of the wagon's standing weighings are held to the new figure. Run `report` to
  see the findings that this raised or cleared. It's refused if KG is already the permitted load. It
  can't be withdrawn, so run `permit` again instead. The first line of `list` names the latest one.
- **`report`** has a line for each time that a correction, a withdrawal or a permit raised or cleared
  a finding. `wagons report W1 --after 5` shows just one wagon's, and only those made after entry 5.
  For a withdrawal, Correction is its number, Effective is the withdrawn entry's date, and Tare is
  the weighing's tare afterward. A withdrawn weighing has the tare that it had, and no new net load.
  For a permit, Correction is its number, Effective is "-", Tare is the weighing's, and the line ends
  with the new permitted load.
- **After a crash,** run the command that was cut off again. If it had got through, you're told so
  and nothing is added. For a `permit`, that holds only if no other `permit` for that wagon came
  between. Since a repeat is refused, a real second weighing with the same wagon, date and weight
  needs `--again`. That turns the check off, so look at `list` before you repeat one of those. On
  `tare` and `correct`, `--again` only allows withdrawn figures, and a repeat is still refused.
- **Running a whole shift again** can still record these twice:
  - a `weigh --again`;
  - a `tare --again` or `correct --again` whose entry has since been withdrawn;
  - a tare or correction that another of the same date has since replaced, which it replaces in turn;
  - a `permit`, if another `permit` for that wagon came between.
- **The files** are in ./register, or the folder given by `--register`. The first `add` creates them,
  and only that user's account can read the entries. Commands that run at once take turns. To make
  a backup, copy the whole folder while no command is running. Once a register has a withdrawal or
  a permit, a version of the program from before that command takes it for damaged.
- **If entries are lost,** as when the log is cut short or removed, every command stops and says how
  many are left. Restore a backup. Or remove the file `confirmed`, which counts them, and the
  register goes on with the whole entries before the cut. Then enter the lost ones again. Whatever
  is discarded is first copied to a file such as `entries.0.kept-1`, which the program doesn't need.
- **If `confirmed` is missing,** a loss can't be detected. The next command warns of that, says how
  many entries it found, and counts them afresh.
- **If the log is altered,** every command says that it's damaged, and only a backup helps. But where
  a change can't be told from a cut, it's treated as one. That can happen with a change to the last
  entry, zeros in place of the latest entries, or whole lines missing from a log that's also cut.

| Exit code | Meaning |
|-|-|
| 0 | Done. Anything recorded is safe on disk. |
| 1 | Refused, and nothing was recorded. |
| 2 | A mistake in the command line. |
| 3 | The register is missing, damaged or can't be written, and nothing was recorded. |
| 4 | The disk failed, and the entry may have been recorded. Do as after a crash, above. |
| 5 | Done, but the output couldn't be printed. |
| 141 | Done, but the output went to a pipe that was closed. |

Every command replays the whole register. With a million weighings, that takes about 0.6 s and
115 MB of memory. If they were entered newest first, with many corrections, it takes about 6 s.
Ten thousand withdrawals add about 0.1 s. A withdrawn tare does cost time for each weighing that had
it, so a thousand withdrawals that each change a million net loads would add several seconds.
A permit adds about 0.02 s for each million weighings that its wagon had by then. If it changes all
of their findings, it adds about 0.5 s and 450 MB, since the report keeps each one.

## The code
src/rules has the tare rules, and does no I/O. src/storage keeps the entries in a write-ahead log.
Its cuts.stet knows how the log library lays out its files, and src/cuts.tests fails if that changes.
src/main.stet and src/output.stet are the command. A layer can only import the ones before it.
NOTES.md has the open questions about the spec.

## What's proved
The proofs cover the rules, and what a command saves. They don't cover reading the command line,
the text that's printed, opening the files or surviving a crash, which are only tested. Nor do they
cover running out of memory.

The rules, after any sequence of entries:
- Every standing weighing has a standing tare in force on its date, and its net load is its gross
  weight minus that tare. It has an overload finding exactly when its net load exceeds the permitted
  load.
- A correction touches no weighing from before its date, and no other wagon. `tare` changes no
  weighing at all.
- A withdrawal is allowed exactly when it names a standing weighing, tare or correction of its
  wagon, and leaves every standing weighing a tare. It takes out just that entry, and touches no
  standing weighing from before that entry's date, and no other wagon. A second try is refused with
  the first one's number.
- A permit is allowed exactly when its wagon is in the register and has a different permitted load.
  The wagon keeps the new load, and that entry's number, until its next permit. A permit alters no
  gross weight, tare or net load, and no other wagon. A higher load never raises a finding, and a
  lower one never clears one.
- A wagon keeps each weighing, tare and correction exactly once, standing or withdrawn, with its date
  and weight unaltered.
- A correction, a withdrawal or a permit adds to the report every finding that it changed, once, and
  no other. Nothing already in the report is altered. Its lines are in order of the entry that made
  the change, then of the weighing's date, then of the weighing's number.
- A weighing is a repeat exactly when its wagon has a standing one with the same date and weight. So
  is a tare or a correction, if that earlier tare hasn't been replaced. An entry that's made twice
  in a row is always noticed, and a correction that's a repeat would have changed no net load.

The commands:
- A command records at most one entry, with the figures that it was given, and only if the rules
  allow it. That it goes ahead whenever they do is only tested.
- It succeeds only once storage has said that the entry is safe on disk. Until then, the entry has
  no effect on any net load or finding.
- A dry run, `list` and `report` record nothing, and nor does a repeat, except by `weigh --again`.
- A withdrawn entry's figures are never recorded afresh without `--again`, and no other figures are
  refused as withdrawn. That a dry run refuses them too is only tested.
- An entry is saved in a form that reads back the same. Once it's read back, it's applied just as it
  was saved, unless the rules reject it.
- What `correct` shows is worked out from exactly the weighings that it recomputes, before and after.
  What `withdraw` shows is worked out from the entry that it takes back and, for a tare, the standing
  weighings from that date on. A dry run works from the same weighings as the real thing would. That
  `withdraw --dry-run` looks at the entry that you named is only tested.

## What's checked as it runs
The register opens only if it has at least as many entries as were last counted. A correction is
committed only if no entry has been recorded since it was worked out. `weigh` and `list` check each
finding against the permitted load again as they print it.

## What's only tested
- **Surviving a crash.** Each command that records is tried with kills, power cuts and disk failures
  at its file operations, on a simulated disk. A correction is also tried with a second failure at
  each write of the recovery and the retry, and random shifts have failure after failure. This
  relies on a real disk keeping what it syncs.
- **Opening the register:** that it reads every entry once and in order, and stops at one that the
  rules reject.
- **Damage** to an entry, or its loss, is reported and stops every command. A small log is cut,
  zeroed and altered at each of its bytes, both before and after it has been copied to its other
  file. Going on from a cut is tried with kills, power cuts and disk failures. A loss goes unnoticed
  if the count of entries is put back along with them, as it is when an older backup is restored. If
  the count is lost too, there's only a warning, and none if no entry is left.
- **The command line and all that's printed,** including the counts of what was recomputed, the
  reason for a refusal, and which lines `list` and `report` show. Every command is compared with a
  slow model of the spec.
- **Commands that overlap.**
- **The time to open** a million weighings on one wagon, entered in date order, with and without ten
  thousand withdrawals.
