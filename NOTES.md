# Notes

## Open questions
- **Should half-width Hangul fold?** Here it's refused, like the ordinary letters that it stands for, such as ㄱ, which NFKC would replace. Folding it would make the two letters ﾡￂ name the same parcel as the syllable 가, against rule 10.

## Rules that must always hold
1. Every parcel has exactly one keeper, and no parcel ever drops out of the record.
2. I stay responsible for a parcel until the station that I offered it to accepts it, and I never become responsible for one that I didn't accept or take in.
3. If I cancel while the receiver accepts, each parcel goes one way or the other, and we both get the same answer.
4. A parcel's warm time is all the time that it was reported to be out of cold storage, whoever kept it. None is counted twice, and none is lost, except between the last record and a restart with a slow date.
5. A parcel beyond its allowance goes nowhere but inspection.
6. What I was told is recorded stays recorded after a crash or a power cut, and nothing is ever half recorded.
7. The loading order leaves out none of my parcels, and the one with the least warm time left comes first.
8. From the moment that a parcel is reported found, its warm time follows where the finder says it is, and it's still its keeper's responsibility.
9. A journal that an earlier version wrote gives the same keepers and warm times.
10. Two labels that differ by more than width or NFC spelling never name the same parcel.

## Other rules
- Time is counted in whole seconds. A parcel that has used exactly its allowance is still within it.
- The allowance is checked at the offer and again at the acceptance. A parcel that runs out in between stays on offer until it's canceled or declined, and `offer --wait` stops waiting for it.
- A change is timed when it gets the journal's lock. A report is as of when it began, or of the latest record if that's later.
- A command that names parcels happens to all of them or none. A name that's given twice counts once.
- A parcel is on one offer at a time. Its sender can still move it, but can't deliver it.
- Accepting part of an offer leaves the rest open. A cage's label can be used again, but an offer's number and a parcel's name can't.
- A name is one word of visible characters. Upper and lower case are different names.
- A station's kind never changes.
- Declining a parcel changes neither its keeper nor its storage.
- The keeper records a delivery alone, which stops the warm clock. It's final, so nothing can be recorded after it, not even a finding, and it settles no complaint.
- Inspection never returns a parcel that's beyond its allowance to service.
- Stations trust each other, and the folder is on one machine.
- A discrepancy is a parcel that has been declined or found elsewhere since its last acceptance, that's beyond its allowance and not at inspection, or that's still open on an offer which was partly accepted or has waited for `--patience`.
- In the loading order, a tie goes to a warm parcel before a cold one, and then to the earlier intake.
- `watch` warns when a warm parcel has five minutes left, and again when it's beyond its allowance.
- If the date is set back, time goes on by the machine's uptime, so printed times stay ahead of the date. A date that's set forward counts as time that passed.
- The gap between the folder's time and the date is rounded to the nearest second, and then compared with 60. A process warns of it once, even if it changes, or closes and opens again. After a restart with a slow date, a command may give both warnings, with the restart's first.
- After a restart, the time is at least the last record's plus the new uptime. Until the next record, every command warns if the date is behind that. A restart is known by an unchanged /etc/machine-id, so a cloned machine needs its own. On another machine, or with no id, only the date counts.
- A restart with a slow date doesn't stop the dock, though warm time between the last record and the boot may be lost.
- A command gives up on the journal's lock after 10 seconds. `watch` keeps trying, and so does a waiting sender once it has made its offer. A signal that comes while the sender is trying to cancel makes that try its last, and if it fails, the offer stays open.
- A waiting sender goes on waiting if its output or its standard error is held up or lost. If the wait itself fails, as it does when the folder is moved, it cancels at once and exits with 3.
- A damaged line in the journal stops every command. Nothing is skipped or repaired.
- A last line with no newline isn't a record, whatever its checksum, and the next writer removes it.
