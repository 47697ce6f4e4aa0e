# Notes

## Rules that must always hold
1. Every parcel has exactly one keeper, and no parcel ever drops out of the record.
2. I stay responsible for a parcel until the station that I offered it to accepts it, and I never become responsible for one that I didn't accept or take in. No finding, late scan, verdict or write-off changes that.
3. If I cancel while the receiver accepts, each parcel goes one way or the other, and we both get the same answer.
4. A parcel's warm time is all the time that it was recorded as out of cold storage, whoever kept it. From the moment that it's found, that goes by where the finder says it is. None is counted twice, and none is lost, even across a restart, so long as the date was right at the last record and has been since. If the times were ahead of the date, that record has to be one that gives its date, as this version's do.
5. Nothing gives back any warm time, and a late scan never leaves a parcel more time than an ordinary move would.
6. A parcel beyond its allowance goes nowhere but inspection.
7. A held parcel, such as one that any station has said is warmed or damaged, is never delivered. It goes nowhere but inspection, until an inspection station that keeps it passes it.
8. What I was told is recorded stays recorded after a crash or a power cut, and nothing is ever half recorded.
9. The loading order leaves out none of my parcels but those delivered, discarded or written off. Of those that needn't go to inspection, the one with the least warm time left comes first.
10. A journal that an earlier version wrote gives the same keepers, warm times, holds and reports. Its declines and findings start no hold that they didn't then.
11. Two labels that differ by more than width or NFC spelling never name the same parcel.

## Other rules
These are the ones that neither SPEC.md nor README.md gives.

### The command line
- A name is one word of visible characters. Upper and lower case are different names.
- A cage's label can be used again, but a parcel's name can't.
- In a command that makes a change, a parcel that's named twice counts once. `history` prints it each time.
- An option that's given twice exits with 2 and is named, even if both values are the same.
- A late scan that an ordinary move's rules refuse is refused in their words. An `--ago` that's too large for 64 bits exits with 2.

### Offers
- A parcel is on one offer at a time. Its sender can still move it, but can't deliver it.
- Accepting part of an offer leaves the rest open.
- The allowance and any hold are checked at the offer, and again at the acceptance. A parcel that runs out or is held in between stays on offer until it's canceled or declined, and `offer --wait` stops waiting for it. An inspection station can still accept it.
- A waiting sender goes on waiting if its output or its standard error is held up or lost. If the wait itself fails, as it does when the folder is moved, it cancels at once and exits with 3.

### Holds and discrepancies
- If a parcel is both held and beyond its allowance, refusals and offers speak of the allowance.
- A second cause doesn't restart a hold.
- An intake, a move, an acceptance and a finding with `--into` each set the storage, even to what it already was, and even if an earlier version recorded them.
- An earlier version's declines and findings are complaints like any other. Such a decline can make a parcel missing, and such a finding can be the first since, though it doesn't hold the parcel for that.
- A parcel that a late scan puts beyond its allowance is a discrepancy from the scan. One that had already run out keeps its earlier time.

### `watch`
- It warns when a warm parcel has five minutes left, and again when it's beyond its allowance.
- It shows a `hold` command to the keeper, and to the receiver of an open offer.
- It tells of a hold after the lines for the record that began it or brought the parcel, and before any warning about warm time. It says nothing of a hold while the parcel is written off, and doesn't tell of the same hold again afterward.

### Time
- Time is counted in whole seconds. A parcel that has used exactly its allowance is still within it.
- A change is timed when it gets the journal's lock. A report is as of when it began, or of the latest record if that's later.
- The gap between the folder's time and the date is rounded to the nearest second, and then compared with 60. A process warns of it once, even if it changes, or closes and opens again. After a restart with a slow date, a command may give both warnings, with the restart's first.
- A restart is known by an unchanged /etc/machine-id, so a cloned machine needs its own. On another machine, the time is the later of the date and the last record's, with a warning if the date is behind, and the uptime isn't counted.
- If neither the last record nor this machine has an id, a new boot keeps the gap, and its uptime isn't counted.
- An earlier version's record doesn't give its date, so after one, the date is taken to have been the folder's time.

### The journal
- A command gives up on the journal's lock after 10 seconds. `watch` keeps trying, and so does a waiting sender once it has made its offer. A signal that comes while the sender is trying to cancel makes that try its last.
- A damaged line stops every command. Nothing is skipped or repaired.
- The next writer removes a last line that has no newline.
