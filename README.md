# Wagon Tare Register

This is a command for the clerk at a rail yard's weighbridge. It keeps the yard's wagons, their
tares (empty weights) and their gross weighings in files that survive a power cut. It works out each
weighing's net load, and whether that's an overload. When a tare is corrected weeks later, it
recomputes the weighings since that date, and reports each overload finding that changed.

**If a command says that the register is missing, damaged or short of entries,** go to
[If the register won't open](#if-the-register-wont-open).

## Getting started
Build the program in this folder, put it on your PATH, and go to an empty folder to try it:

    stet build -o tmp/wagons
    export PATH="$PWD/tmp:$PATH"
    cd "$(mktemp -d)"

Here a wagon that may carry 60,000 kg is added, tared and weighed twice. A late correction to its
tare makes one weighing an overload. That correction is then withdrawn, and the permitted load is put
right. Dates are YYYY-MM-DD, and weights are whole kilograms.

    $ wagons add W1 60000
    Recorded entry 1: wagon W1, permitted load 60000 kg
    $ wagons tare W1 2026-03-01 20000
    Recorded entry 2: wagon W1, tare 20000 kg from 2026-03-01
    $ wagons weigh W1 2026-03-04 79950
    Recorded entry 3: wagon W1 on 2026-03-04, gross 79950 kg, tare 20000 kg, net 59950 kg, ok
    $ wagons weigh W1 2026-03-18 79950
    Recorded entry 4: wagon W1 on 2026-03-18, gross 79950 kg, tare 20000 kg, net 59950 kg, ok
    $ wagons correct W1 2026-03-10 19800
    Recorded entry 5: wagon W1, tare corrected to 19800 kg from 2026-03-10
    Weighings recomputed: 1, net loads changed: 1, findings changed: 1
    Weighing  Date        Old net  New net  Overload
           4  2026-03-18    59950    60150  RAISED
    $ wagons list W1
    Wagon W1, permitted load 60000 kg

    Entry  From         Tare
        2  2026-03-01  20000
        5  2026-03-10  19800

    Entry  Date        Gross   Tare    Net  Finding
        3  2026-03-04  79950  20000  59950  ok
        4  2026-03-18  79950  19800  60150  OVERLOAD by 150 kg
    $ wagons report
    Correction  Wagon  Effective    Tare  Weighing  Date        Old net  New net  Overload
             5  W1     2026-03-10  19800         4  2026-03-18    59950    60150  RAISED
    $ wagons withdraw W1 5 "Meant for W2"
    Recorded entry 6: wagon W1, entry 5 withdrawn, tare 19800 kg from 2026-03-10
    Weighings recomputed: 1, net loads changed: 1, findings changed: 1
    Weighing  Date        Old net  New net  Overload
           4  2026-03-18    60150    59950  cleared
    $ wagons permit W1 61000
    Recorded entry 7: wagon W1, permitted load corrected from 60000 kg to 61000 kg

## If the register won't open
The command stops with exit code 3, and records nothing. Find its message here.

| The message says | What to do |
|-|-|
| there's no register | Check that you're in the right folder, or name it with `--register`. If the yard has no register yet, `add` starts one. |
| has only 84 of its 102 entries | The log was cut short or removed. [Restore a backup](#backups). Or remove the file `confirmed` from the register's folder, which lets it go on with the entries that are left, and enter the lost ones again. |
| is damaged | The log was altered, and only a backup helps. Keep the files as they are, and [restore a backup](#backups). |
| can't be opened | Put right the cause that the message gives, such as a full disk, and run the command again. |

When the register goes on after a cut, whatever it discards is first copied to a file such as
`entries.0.kept-1`, which the program doesn't need.

The file `confirmed` counts the entries, so a loss can't be detected while it's missing. The next
command warns of that, says how many entries it found, and counts them afresh.

An alteration that can't be told from a cut is treated as one. That can happen with a change to the
last entry, zeros in place of the latest entries, or whole lines missing from a log that's also cut.

## Daily use
Each command that records something makes one numbered *entry*. `wagons --help` lists the commands.

### Wagons, tares and weighings
`add WAGON KG` adds a wagon with its permitted load. `tare WAGON DATE KG` records its tare from that
date on, and `weigh WAGON DATE KG` records a gross weighing. `list WAGON` shows them all.

A weighing takes the *tare in force*, which is the one with the latest date up to that day. If
several have that date, it's the last one recorded. A weighing with no tare in force is refused.

A weighing with the wagon, date and weight of an earlier one is refused as a repeat, so a real second
one needs `--again`. A tare is refused as a repeat too, unless the earlier one has been replaced.

`add` refuses an id with an invisible character (one that Unicode calls default-ignorable), such as
a byte order mark. Letters that merely look alike, such as a Latin and a Cyrillic A, still make two
wagons.

### A tare that turns up late
`tare` never changes a weighing, so it's refused if the wagon has one on or after its date. Use
`correct WAGON DATE KG`, which recomputes those weighings. With `--dry-run`, it shows what would
change and records nothing.

### Putting a mistake right
`withdraw WAGON ENTRY REASON` takes back a weighing, a tare or a correction, which then counts for
nothing. It has `--dry-run` too. `list` shows withdrawn entries in a third table, with their reasons.
Entries that aren't withdrawn are *standing*. Each weighing takes the standing tare in force, which
may be one that had been replaced, and a tare can't be withdrawn if a standing weighing has no other.

Dates aren't compared with the clock, so a mistyped year such as 2062 is accepted. `withdraw` that
entry, and enter it with the right date.

To undo a withdrawal, enter the figures again with `--again`. Without that, `weigh` refuses the
wagon, date and weight of a withdrawn weighing, and `tare` and `correct` refuse those of a withdrawn
tare or correction. On those two, `--again` only allows withdrawn figures, and a repeat of the
standing tare for that date is still refused.

`permit WAGON KG` replaces the permitted load with the figure that `add` should have had. So it has
no date, and all of the wagon's standing weighings are held to the new figure. Run `report` to see
the findings that this raised or cleared. It's refused if KG is already the permitted load. It can't
be withdrawn, so run `permit` again instead. The first line of `list` names the latest one.

### The report
`report` has a line for each time that a correction, a withdrawal or a permit raised or cleared a
finding. `wagons report W1 --after 5` shows just one wagon's, and only those made after entry 5.
- For a withdrawal, Correction is its number, Effective is the withdrawn entry's date, and Tare is
  the weighing's tare afterward. A withdrawn weighing has the tare that it had, and no new net load.
- For a permit, Correction is its number, Effective is "-", Tare is the weighing's, and the line ends
  with the new permitted load.

## After a crash
Run the command that was cut off again. If it had got through, you're told so and nothing is added.
For a `permit`, that holds only if no other `permit` for that wagon came between. `weigh --again`
has no such check, so look at `list` before you repeat one of those.

Running a whole shift's commands again can still record these twice:
- a `weigh --again`;
- a `tare --again` or `correct --again` whose entry has since been withdrawn;
- a tare or correction that another of the same date has since replaced, which it replaces in turn;
- a `permit`, if another `permit` for that wagon came between.

## The register's files
The register is in ./register, or in the folder given by `--register`. Give it a folder of its own,
since a file there named `confirmed` is overwritten. The first `add` creates the files, and only that
user's account can read the entries. Commands that run at once take turns.

Once a register has a withdrawal or a permit, a version of the program from before that command
takes it for damaged.

### Backups
Make or restore a backup only while no command is running. To make one, copy the whole folder. To
restore one, move the register's folder aside, and put a copy of the backup in its place.

Restoring an older backup drops the later entries with no warning, and their numbers are given out
again. So "entry 4" on an earlier printout may then mean another entry.

## Exit codes
| Exit code | Meaning |
|-|-|
| 0 | Done. Anything recorded is safe on disk. |
| 1 | Refused, and nothing was recorded. |
| 2 | A mistake in the command line. |
| 3 | The register is missing, damaged or can't be written, and nothing was recorded. |
| 4 | The disk failed, and the entry may have been recorded. Do as after a crash, above. |
| 5 | Done, but the output couldn't be printed. |
| 141 | Done, but the output went to a pipe that was closed. |

## How long it takes
Every command replays the whole register. With a million weighings that were entered in date order,
that takes about 0.6 s and 115 MB of memory. Some registers take much longer:
- A million weighings on 100 wagons were measured at 5.6 s with 300 late corrections on each wagon,
  and at 36 s when they were entered newest first. Late corrections now replay about twice as fast as
  they did then, but weighings that were entered newest first don't.
- Ten thousand withdrawals add about 0.1 s. A withdrawn tare does cost time for each weighing that
  had it, so a thousand withdrawals that each change a million net loads would add several seconds.
- A permit adds about 0.02 s for each million weighings that its wagon had by then. If it changes all
  of their findings, it adds about 0.5 s and 450 MB, since the report keeps each one.

## The code
There are three layers, and each can only import the ones before it.
- src/rules has the tare rules, and does no I/O.
- src/storage keeps the entries in a write-ahead log. store.stet records them, recovery.stet opens
  the log, count.stet keeps the count, and cuts.stet goes on from a cut. log_files.stet knows how the
  log library lays out its files, and src/cuts.tests fails if that changes.
- The rest of src is the command. main.stet reads what command_line.stet describes, commands.stet
  carries it out, and output.stet and errors.stet have the wording.

A file named x_spec.stet has the terms that the claims in x.stet use, and none of it runs.
`stet prove` proves the claims, and `stet test --scripts` runs the tests. NOTES.md has the rules that
must always hold.

## What's proved
The proofs cover the rules, and what a command saves. They don't cover reading the command line,
the text that's printed, opening the files or surviving a crash, which are only tested. Nor do they
cover running out of memory.

These hold after any sequence of entries:
- Every standing weighing has a standing tare in force on its date, and its net load is its gross
  weight minus that tare. It has an overload finding exactly when its net load exceeds the permitted
  load.
- A correction touches no weighing from before its date, and no other wagon. `tare` changes no
  weighing at all.
- A withdrawal is allowed exactly when it names a standing weighing, tare or correction of its
  wagon, and leaves every standing weighing a tare. It takes out just that entry, and touches no
  standing weighing from before that entry's date, and no other wagon. A second try is refused with
  the first one's number.
- A permit is allowed exactly when its wagon is in the register and has a different permitted load.
  The wagon keeps the new load, and that entry's number, until its next permit. A permit alters no
  gross weight, tare or net load, and no other wagon. A higher load never raises a finding, and a
  lower one never clears one.
- A wagon keeps each weighing, tare and correction exactly once, standing or withdrawn, with its date
  and weight unaltered.
- A correction, a withdrawal or a permit adds to the report every finding that it changed, once, and
  no other. Nothing already in the report is altered. Its lines are in order of the entry that made
  the change, then of the weighing's date, then of the weighing's number.
- A weighing is a repeat exactly when its wagon has a standing one with the same date and weight. So
  is a tare or a correction, if that earlier tare hasn't been replaced. An entry that's made twice
  in a row is always noticed, and a correction that's a repeat would have changed no net load.

These hold for the commands:
- A command records at most one entry, with the figures that it was given, and only if the rules
  allow it. That it goes ahead whenever they do is only tested.
- It succeeds only once storage has said that the entry is safe on disk. Until then, the entry has
  no effect on any net load or finding.
- A dry run, `list` and `report` record nothing, and nor does a repeat, except by `weigh --again`.
- A withdrawn entry's figures are never recorded afresh without `--again`, and no other figures are
  refused as withdrawn. That a dry run refuses them too is only tested.
- An entry is saved in a form that reads back the same. Once it's read back, it's applied just as it
  was saved, unless the rules reject it.
- What `correct` shows is worked out from exactly the weighings that it recomputes, before and after.
  What `withdraw` shows is worked out from the entry that it takes back and, for a tare, the standing
  weighings from that date on. A dry run works from the same weighings as the real thing would. That
  `withdraw --dry-run` looks at the entry that you named is only tested.

## What's checked as it runs
The register opens only if it has at least as many entries as were last counted. A correction is
committed only if no entry has been recorded since it was worked out. `weigh` and `list` check each
finding against the permitted load again as they print it.

## What's only tested
- **The register survives a crash.** Each command that records is tried with kills, power cuts and
  disk failures at its file operations, on a simulated disk. A correction is also tried with a second
  failure at each write of the recovery and the retry, and random shifts have failure after failure.
  This relies on a real disk keeping what it syncs.
- **Opening the register reads every entry once and in order,** and stops at one that the rules
  reject.
- **A damaged or lost entry is reported, and stops every command.** A small log is cut, zeroed and
  altered at each of its bytes, both before and after it has been copied to its other file. Going on
  from a cut is tried with kills, power cuts and disk failures. A loss goes unnoticed if the count of
  entries is put back along with them, as it is when an older backup is restored. If the count is
  lost too, there's only a warning, and none if no entry is left.
- **The command line is read rightly, and all that's printed is right.** That includes the counts of
  what was recomputed, the reason for a refusal, and which lines `list` and `report` show. Every
  command is compared with a slow model of the spec.
- **Commands that overlap act as if one ran after the other.**
- **Ten thousand withdrawals don't slow the opening much.** That's timed on a million weighings of
  one wagon, entered in date order.
