# Reviews

## 2027-01-08, at ea748eb

**No bug found.** All of this was run on the built program.

- 400 random stories (about 15,000 recorded changes, late scans among them) against a separate second-by-second model. Exit codes, `loading`, the times in `discrepancies` and the first line of `history --at` all agreed.
- Odd names, numbers, times and zones, and closed or full output.
- 300 races of an acceptance, a cancellation and a late scan, half with a kill. 300 writers at once under 140 feeds. 150 waiting senders signaled while others wrote.
- A journal cut at every byte, damaged at every byte, doubled, replaced or removed under a waiting writer, and swapped for a link or a pipe. A failure at each of a waiting sender's first six syncs. A folder moved, removed, linked to, and inside another.
- A million records for 250,000 parcels: each command tried took about a second.

Restarts and wrong dates were tried by writing their stamps into a journal. No real power cut, and no second user, was tried.

### Gaps for the owner to decide

Each follows the ticket, README.md or NOTES.md, or isn't ruled out by them, but could hurt a user. The worst come first.

1. **A late scan that comes after the handover has nowhere to go.** A 30-minute parcel sits out for 40 minutes unscanned, and a van accepts it. `move --into warm --ago 40` is then refused for the depot ("is kept by another station") and for the van ("wasn't kept by this station then"). The parcel is delivered with "30m00s left".
2. **A date that jumps forward spoils every warm parcel, with no warning.** With an hour on the date and 5 seconds on the same boot's uptime, a 30-minute parcel is "30m00s over". The next record makes that final. A slow date being put right would do this too. NOTES.md has the rule, but README.md's limits don't.
3. **A restart with a slow date loses warm time, and doesn't always warn.** If the date carries on from where it was at the shutdown, as on a machine with no clock battery, the time that it was off isn't counted and nothing is said. The warning only comes when the date is behind the last record plus the new uptime.
4. **A parcel can be delivered while it's reported to be somewhere else.** After `found --as van --into cold P1` and `found --as van --into warm P1`, there's no hold, and the depot's `deliver P1` succeeds. So does a delivery after `decline --reason missing`. If the parcel then turns up warm, `found` is refused, and the discrepancy can never be settled.
5. **A mistyped `--ago` is final.** `--ago 50` for `--ago 5` leaves a 30-minute parcel "20m00s over". Scanning it again changes nothing, and inspection can't pass it.
6. **`watch` stays on the old folder, silently, when a link is pointed at a new one.** README.md advises a new folder now and then. If `dock` is a link that's repointed, or its parent folder is renamed and made again, a running `watch` shows none of the new offers or warnings. If the folder itself is moved or removed, it does stop, with exit code 3.
7. **Trimming the journal's last newline undoes its last change, with no warning.** After a van was told "accepted", removing that one byte made the depot the keeper again, with the offer open. For the same reason, `register` overwrites an unrelated file named `journal` if it has no newline.
8. **`history --at` looks too early while the times are ahead of the date.** With a gap of an hour, it said "not yet taken in" of a parcel that had been. It does warn of the gap.
