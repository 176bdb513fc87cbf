# Reviews

## 2027-01-07, of commit 2dc0df1
I found no wrong net load, finding or report line, and no entry that was lost in a crash. Both bugs
are in what the clerk is told, and can do, once a file has lost entries.

### Bugs
**1. A log that's cut short usually can't be carried on from, though README.md says it can.**

    wagons add W1 60000
    wagons tare W1 2026-03-01 20000
    for kg in $(seq 70001 70100); do wagons weigh W1 2026-03-04 $kg; done
    truncate -s 3000 register/entries.0    # the larger file, with over 80 of the 102 entries left
    wagons list W1
    rm register/confirmed
    wagons list W1

- *Right answer:* the first `list` says how many entries are left, and the second shows them.
  README.md says so under "If entries are lost, as when a file is cut short". It's what happens
  with 40 weighings and a cut at 1000 bytes: "has only 27 of its 42 entries".
- *What it did:* both exit with 3 and "is damaged. Keep its files as they are, and restore a
  backup", and so does `add`. There's no count, and removing `confirmed` changes nothing. A yard
  with no backup can't get at any entry, and one with an old backup loses all that came after it.
- *How often:* it takes no crash. With 304 entries, only cuts in about the last 100 of the log's
  10,359 bytes got the count. A register of four entries does the same after one killed command.

**2. With both log files gone, most commands say that there's no register.** This one is minor.
Record four entries, run `rm register/entries.*`, and then `wagons list W1`.

- *Right answer:* "has only 0 of its 4 entries. Restore a backup…", since README.md says that every
  command says how many are left. `add` does say that.
- *What it did:* `list` and `weigh` exit with 3 and "there's no register in "register". Adding a
  wagon starts one". That reads as a mistyped folder and not as a loss, and the advice doesn't work.

### For the owner to decide
I saw each of these, and wouldn't call it a bug.
- **Restoring an older backup drops the later entries with no warning,** as README.md admits. Their
  numbers are then given out again, so a printed "entry 4" can come to mean another entry.
- **Restoring a backup while a command runs** can spoil the restored register, and the command may
  still print "Recorded". The next one stops with exit 3. README.md only warns about making a backup.
- **`permit` doesn't say that it changed findings** (the open question in NOTES.md). Mistyping it
  as 600000 clears all of a wagon's overloads, and only `report` shows which.
- **Running a cut-off `permit` again can undo another clerk's.** After 61000 and then someone's
  59000, the retry records 61000 a second time. Rule 11 in NOTES.md has no such exception.
- **Opening can take far longer than README.md's "about 6 s"** for a million weighings entered newest
  first. Over 1,000 wagons it took 8 s, over 100 wagons 65 s, and on one wagon I stopped it at
  100 s. I wrote those logs directly, and a clerk is unlikely to get there.
- **A file of the user's named `confirmed` is overwritten** if `--register` names its folder. The
  only sign is a warning that the count is damaged.

### What I tried
- 15,000 random commands against a model of my own, with tied dates, years 0000 and 9999, loads at
  the limit, withdrawals, permits and dry runs. `list` and `report` were compared after each entry.
- About 4,500 runs of the built program with a kill, an I/O error or a full disk at one system call
  or from it on, some during recovery from an earlier kill. Each was checked, and then run again.
  I didn't try real power cuts.
- About 2,200 logs that were cut, altered, partly zeroed or removed. None gave a wrong answer.
- Odd weights, dates, ids and reasons, 40 permits at once, linked folders and files, one register
  inside another, closed output, output added to the log itself, and a million weighings.

## 2027-01-07, a second review, of commit f5f3106
I looked where the review above didn't, and found no new bug. The code hasn't changed since then,
and I saw both of its bugs again.

### For the owner to decide
I saw each of these, and wouldn't call it a bug. README.md or NOTES.md allows the first four.
- **Running a shift's commands again brings back a withdrawn weighing.** Run `weigh W1 2026-03-04
  97950`, withdraw it, and weigh 79950. Then run all three again. The last two are refused as already
  done, but the mistyped weighing is recorded afresh and stands, as an overload. Nothing says that
  those figures were withdrawn. So it isn't safe to restart a script from its top after a crash.
- **A mistyped year can hide overloads.** `correct W1 2062-03-02 19800`, meant for 2026, is accepted,
  and "Weighings recomputed: 0" is the only hint. Weighings go on using the old tare, and show "ok"
  when they're 150 kg over.
- **With `confirmed` missing, a loss gets no warning at all.** I removed it, and cut off the log's
  last entry, a correction that had raised an overload. `report` said "No findings changed", with
  exit 0. A backup of just the `entries` files is in that state from the start.
- **An invisible character still makes a wagon's twin.** A no-break space at an id's end is refused,
  but a zero-width space (U+200B) isn't, nor the byte order mark (U+FEFF) that starts many exported
  files. Either makes a second "W1". A zero-width space alone also passes as a withdrawal's reason.
- **Late corrections slow every later command, even if the weighings came in date order.** README.md
  gives 0.6 s for a million weighings. With old tares entered afterward by `correct`, it took 2 s
  (1,000 wagons, 100 corrections each), 6 s (100 wagons, 300 each) and 10 s (one wagon, 300). I wrote
  those logs directly.

### What I tried
- **Power cuts, from the built program's own system calls.** I played its writes and syncs onto a
  model disk, and opened about 48,000 states that a cut could leave, during `add`, `tare`, `weigh` and
  `list`. Most runs also had kills and failed writes or syncs before the cut. No confirmed entry was
  lost, no loss was wrongly reported, and no entry came back after exit 3. The model writes each
  512-byte sector whole, and truncates a file all at once. It did report losses when I had it ignore
  the sync of an entry. Real power cuts are still untried.
- **Upgrades.** Registers of over 700 entries, written by the builds of 32cf3a1, 0157a53 and 40d45a6,
  give the same `list` and `report` today. Those builds refuse a register with a permit, and don't
  harm it.
- **The files.** Writes cut short at 1,540 places, about 300 logs with a whole sector spoiled, the
  spare log file lost, and folders that mix two backups. Weights with every byte value, and ids of up
  to 131,071 characters, read back the same.
- **Several clerks.** Eight commands racing to start a register, 150 times, and a command stalled with
  the lock. On a million weighings, a clerk waited under 5 s behind three scripts that never paused.
- **The command line and its surroundings.** About 90 misplaced or misspelled options and odd
  arguments, odd paths for `--register`, Ctrl-C and hang-ups during a save, too few open files, a
  read-only disk, and a full or closed standard error.
