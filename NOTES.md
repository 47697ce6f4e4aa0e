# Notes

## Open questions
- **With no machine id, is a new boot a restart or another machine?** The ticket keeps the gap across a restart, but not on another machine, and without /etc/machine-id the two look alike. If neither the last record nor this machine has an id, the gap is kept, since rule 15 would break otherwise. The new uptime still isn't counted there.

## Rules that must always hold
1. Every parcel has exactly one keeper, and no parcel ever drops out of the record.
2. I stay responsible for a parcel until the station that I offered it to accepts it, and I never become responsible for one that I didn't accept or take in.
3. If I cancel while the receiver accepts, each parcel goes one way or the other, and we both get the same answer.
4. A parcel's warm time is all the time that it was reported to be out of cold storage, whoever kept it. None is counted twice, and none is lost, except across a restart if the date was wrong or was changed.
5. A parcel beyond its allowance goes nowhere but inspection.
6. What I was told is recorded stays recorded after a crash or a power cut, and nothing is ever half recorded.
7. The loading order leaves out none of my parcels but those delivered, discarded or written off. Of those that needn't go to inspection, the one with the least warm time left comes first.
8. From the moment that a parcel is reported found, its warm time follows where the finder says it is, and it's still its keeper's responsibility.
9. A journal that an earlier version wrote gives the same keepers, warm times, holds and reports. Its declines and findings start no hold that they didn't then.
10. Two labels that differ by more than width or NFC spelling never name the same parcel.
11. A held parcel is never delivered, and goes nowhere but inspection, until an inspection station that keeps it passes it.
12. No verdict, write-off or finding changes a parcel's keeper or gives back any warm time.
13. A late scan never changes a parcel's keeper, and never leaves it more time than an ordinary move would.
14. Moves without `--ago` give the same answers as they did before there were late scans.
15. A restart with the right date, before and after, loses no warm time and counts none twice. "Before" is at the last record, which this version has to have made if the times are ahead.
16. A parcel that's reported warmed or damaged goes nowhere but inspection until it's passed.

## Other rules
- Time is counted in whole seconds. A parcel that has used exactly its allowance is still within it.
- The allowance is checked at the offer and again at the acceptance. A parcel that runs out in between stays on offer until it's canceled or declined, and `offer --wait` stops waiting for it.
- A change is timed when it gets the journal's lock. A report is as of when it began, or of the latest record if that's later.
- A command that names parcels happens to all of them or none. A name that's given twice counts once.
- An option that's given twice, even with the same value, exits with 2, names the option and changes nothing.
- A parcel is on one offer at a time. Its sender can still move it, but can't deliver it.
- Accepting part of an offer leaves the rest open. A cage's label can be used again, but an offer's number and a parcel's name can't.
- A name is one word of visible characters. Upper and lower case are different names. Half-width Hangul is refused.
- A station's kind never changes.
- A late scan (`move --into warm --ago`) makes all of its minutes warm, whatever was recorded during them, even a cold finding. It adds no second that was already counted. In all else it's an ordinary move, made at the time of the scan, and it changes no earlier row of a history.
- A late scan can reach back to the second when the station took the parcel in or last accepted it. One that an ordinary move's rules refuse is refused in their words. A MINUTES too large for 64 bits exits with 2.
- Declining a parcel changes neither its keeper nor its storage.
- The keeper records a delivery alone, which stops the warm clock. It's final, so nothing can be recorded after it, not even a finding, and it settles no complaint.
- Inspection never returns a parcel that's beyond its allowance to service.
- A parcel is held from when it's reported warmed or damaged, declined as damaged, found while written off, or found warm while recorded as cold. The last doesn't apply if the finder isn't its keeper and its own finding last set the storage. Only a verdict ends a hold, and a second cause doesn't restart it.
- A parcel that was recorded as cold when it was declined as missing is also held by its first finding since, if that's into warm and the complaint is unsettled. No move or late scan in between changes that, and no finder is excused. An earlier version's decline counts, and its finding can be the first, but starts no such hold.
- Any station may report a parcel warmed or damaged with `hold`, unless it's delivered, discarded or written off. The report isn't a complaint and settles none. It changes no keeper, storage, warm time, offer or late scan's reach. `watch` shows it to the keeper and to the receiver of an open offer.
- An intake, a move, an acceptance and a finding with `--into` each set the storage, even to what it already was, and even if an earlier version recorded them.
- A held parcel is treated like one beyond its allowance by `deliver`, `offer`, `accept` and `loading`. If it's both, refusals and offers speak of the allowance.
- Only an inspection station that keeps a parcel gives a verdict, and only while it's on no offer. A pass is refused beyond the allowance. A discard is final, stops the warm clock and ends any hold.
- The keeper may write off a parcel that's on no offer. Its keeper, its warm clock and any hold go on. Only a finding can follow, which ends the write-off.
- A complaint is a decline, or a finding by a station that isn't the keeper. An acceptance, a verdict, a write-off or the keeper's own finding settles those before it.
- A keeper may report its own parcel found only if it's written off or has an unsettled complaint, even one from an earlier version. Any open offer stays open.
- Stations trust each other, and the folder is on one machine.
- A discrepancy is a parcel that has an unsettled complaint, that's beyond its allowance or held and not at inspection, or that's still open on an offer which was partly accepted or has waited for `--patience`. A discarded or written-off parcel is never one.
- A parcel that a late scan puts beyond its allowance is a discrepancy from the scan. One that had already run out keeps its earlier time.
- In the loading order, a tie goes to a warm parcel before a cold one, and then to the earlier intake.
- `watch` warns when a warm parcel has five minutes left, and again when it's beyond its allowance. It gives no warning, not even of a hold, while a parcel is discarded or written off.
- `watch` tells of a hold after the lines for the record that began it or brought the parcel, and before any warning about warm time. It doesn't tell of the same hold again when a write-off ends.
- If the date is set back, time goes on by the machine's uptime, so printed times stay ahead of the date. A date that's set forward counts as time that passed.
- The gap between the folder's time and the date is rounded to the nearest second, and then compared with 60. A process warns of it once, even if it changes, or closes and opens again. After a restart with a slow date, a command may give both warnings, with the restart's first.
- Across a restart, the folder's time moves on as far as the date has since the last record, and at least by the new uptime. Until the next record, every command warns if the date moved less than that uptime.
- An earlier version's record doesn't give its date, so after one, the date is taken to have been the folder's time.
- A restart is known by an unchanged /etc/machine-id, so a cloned machine needs its own. On another machine, the time is the later of the date and the last record's, with a warning if the date is behind. There, or with no id, the new uptime doesn't count.
- A restart with a slow date doesn't stop the dock, though warm time between the last record and the boot may be lost.
- A command gives up on the journal's lock after 10 seconds. `watch` keeps trying, and so does a waiting sender once it has made its offer. A signal that comes while the sender is trying to cancel makes that try its last, and if it fails, the offer stays open.
- A waiting sender goes on waiting if its output or its standard error is held up or lost. If the wait itself fails, as it does when the folder is moved, it cancels at once and exits with 3.
- A damaged line in the journal stops every command. Nothing is skipped or repaired.
- A last line with no newline isn't a record, whatever its checksum, and the next writer removes it.
