# Reviews

## 2027-01-08, at ea748eb

**No bug found.** All of this was run on the built program.

- 400 random stories (about 15,000 recorded changes, late scans among them) against a separate second-by-second model. Exit codes, `loading`, the times in `discrepancies` and the first line of `history --at` all agreed.
- Odd names, numbers, times and zones, and closed or full output.
- 300 races of an acceptance, a cancellation and a late scan, half with a kill. 300 writers at once under 140 feeds. 150 waiting senders signaled while others wrote.
- A journal cut at every byte, damaged at every byte, doubled, replaced or removed under a waiting writer, and swapped for a link or a pipe. A failure at each of a waiting sender's first six syncs. A folder moved, removed, linked to, and inside another.
- A million records for 250,000 parcels: each command tried took about a second.

Restarts and wrong dates were tried by writing their stamps into a journal. No real power cut, and no second user, was tried.

### Gaps for the owner to decide

Each follows the ticket, README.md or NOTES.md, or isn't ruled out by them, but could hurt a user. The worst come first.

1. **A late scan that comes after the handover has nowhere to go.** A 30-minute parcel sits out for 40 minutes unscanned, and a van accepts it. `move --into warm --ago 40` is then refused for the depot ("is kept by another station") and for the van ("wasn't kept by this station then"). The parcel is delivered with "30m00s left".
2. **A date that jumps forward spoils every warm parcel, with no warning.** With an hour on the date and 5 seconds on the same boot's uptime, a 30-minute parcel is "30m00s over". The next record makes that final. A slow date being put right would do this too. NOTES.md has the rule, but README.md's limits don't.
3. **A restart with a slow date loses warm time, and doesn't always warn.** If the date carries on from where it was at the shutdown, as on a machine with no clock battery, the time that it was off isn't counted and nothing is said. The warning only comes when the date is behind the last record plus the new uptime.
4. **A parcel can be delivered while it's reported to be somewhere else.** After `found --as van --into cold P1` and `found --as van --into warm P1`, there's no hold, and the depot's `deliver P1` succeeds. So does a delivery after `decline --reason missing`. If the parcel then turns up warm, `found` is refused, and the discrepancy can never be settled.
5. **A mistyped `--ago` is final.** `--ago 50` for `--ago 5` leaves a 30-minute parcel "20m00s over". Scanning it again changes nothing, and inspection can't pass it.
6. **`watch` stays on the old folder, silently, when a link is pointed at a new one.** README.md advises a new folder now and then. If `dock` is a link that's repointed, or its parent folder is renamed and made again, a running `watch` shows none of the new offers or warnings. If the folder itself is moved or removed, it does stop, with exit code 3.
7. **Trimming the journal's last newline undoes its last change, with no warning.** After a van was told "accepted", removing that one byte made the depot the keeper again, with the offer open. For the same reason, `register` overwrites an unrelated file named `journal` if it has no newline.
8. **`history --at` looks too early while the times are ahead of the date.** With a gap of an hour, it said "not yet taken in" of a parcel that had been. It does warn of the gap.

## 2027-01-08, second review, at 1622d9b

**One bug found.** This review looked where the first didn't, and ran everything on the built program. Dates, uptimes and restarts were given to the running program by a tracer that answered its reads of the clocks and the boot id. No real restart, power cut or second user was tried.

### Bug: a restart with the right date loses warm time if the folder's times are ahead

The input, all on one machine:

1. Register a depot `s` and a van `v`. Make one record while the date is an hour fast, and put the date right. It stays right from here on.
2. Run `intake --as s --allowance 30 --into warm P1` and `offer --as s --to v --cage C P1`.
3. Shut down, and start again. 70 minutes after the intake, with 30 seconds of uptime, run `discrepancies`, `accept --as v --into cold 1 P1` and `deliver --as v P1`.

**The right answer:** P1 has been warm for 70 minutes, so it's 40 over. It's a discrepancy, and the van is refused with exit 1, as happens without the fast record, or without the restart. Rule 4 in NOTES.md lets warm time be lost only at "a restart with a slow date", and this date isn't slow. README.md says of times that are ahead that "warm time still adds up from then on".

**What the program did:** it printed "no discrepancies", then "P1: accepted by v (offer 1), cold, 20m00s left", then "P1: delivered by v, cold, 20m00s left". All three exited with 0, and none gave a warning. The hour of the gap was lost.

A short restart does it too. With 40 minutes on the dock and a one-minute restart in step 3, P1 was accepted and delivered with "29m30s left", though it was 11 over. That run did warn that warm time may be short. It isn't the first review's gap 3, which needs a wrong date at the restart.

### What else was tried, with no bug

- 100 random stories (over 3,000 changes, with the date sometimes set back) against a separate model, comparing what the first review didn't: every line of four stations' running feeds, every row of `history`, and the whole of `discrepancies`.
- Journals that four earlier builds wrote, 15 stories each. `history`, `loading` and `discrepancies` gave the same output in the old build and this one.
- About 140,000 names, each with a different character, written, read back and used as printed. Names of 130 KB, names like options, and the longest waits.
- A waiting sender on a real terminal that was closed, paused or interrupted, under `nohup`, and with a full or closed standard error while the lock was held.
- A write that fails at each of its bytes. 20 writers and 10 feeds with syncs of 100 ms. A feed and a sender through 3,000 writes, with no leak seen. A 4.5 GB journal, at 8 to 16 seconds a command. The journal's mode and group under `umask 002` and setgid.

### More gaps for the owner to decide

These go on from the list above, worst first.

9. **Damage can only be reported while the offer is open.** If the sender cancels first, as `offer --wait` does by itself, `decline --reason damaged` is refused, and the parcel can be delivered. A van that sees the damage just after accepting is refused too.
10. **The order of two scans decides whether a missing parcel is held.** A cold parcel is declined as missing, and turns up warm four hours later. If its keeper runs `move --into warm` before `found --into warm`, there's no hold, the complaint is settled, and it's delivered with "30m00s left" and no discrepancy.
11. **Ctrl-Z on a report can stop the whole dock.** A `history` that was suspended while it read the journal kept its lock, and a `move` then failed after 10 seconds with "it's busy", naming no process. The window was about 8 ms on a 21 MB journal.
12. **A suspended sender's deadline doesn't hold.** After Ctrl-Z on `offer --wait 3s`, the van could still accept once the 3 seconds had passed. Ctrl-\ leaves the offer open too.
13. **An option that's given twice takes its last value, with no complaint.** `move --into warm --into cold P1` records cold, and `--as v --as s` acts as `s`.
14. **`history P1 P1` prints P1 twice,** though NOTES.md says that a name given twice counts once. That rule may be meant only for changes.
