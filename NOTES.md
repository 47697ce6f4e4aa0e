# Notes

## Open questions
- **How does a parcel leave the service?** The spec has no end to a parcel's life. Here its keeper records a delivery, which stands for the customer's acceptance and stops the warm clock. A parcel beyond its allowance can't be delivered.
- **Can inspection clear a parcel?** Here it can't. An allowance never changes, so a parcel beyond it stays with an inspection station.
- **Do stations trust each other?** Here they do. Whoever can write to the shared folder can act as any station.
- **Is the folder shared between machines?** It's taken to be on one machine, whose locks and clocks every station uses. Network file systems are untested, and two machines that have the same /etc/machine-id would add up far too much warm time.
- **Does a delivery settle a complaint?** Here it doesn't, since the keeper records it alone. So a parcel that's declined or found elsewhere, and then delivered with no handover, stays a discrepancy for good.
- **Should a restart with a slow date stop the dock?** Here work goes on, and the new boot's uptime is counted. But no clock knows the time between the last record and that boot, so some or all of it is lost, against rule 4. The safer choices are to refuse commands until the date is right, or to send every parcel that was warm to inspection.
- **What should happen after a date that was fast is put right?** Here one record under the fast date keeps that folder's times ahead for good, with no warning. Warm time adds up rightly from then on, but `history --at` with a real time looks at the wrong moment. The alternative is to record the date beside the running time, and print and search by the date.
- **Is a last line with a good checksum but no newline a record?** Here it's taken for an unfinished write, which a power cut can leave, and the next writer removes it. So if that one byte is damaged or trimmed, a confirmed change is silently undone. The alternatives are to complete such a line, or to stop until someone has looked.
- **Are P1② and P12 the same parcel?** Here they are, since names are compared by NFKC, which folds circled and raised digits as well as widths. An intake that names both takes in one. The alternative is to fold widths alone, or to refuse such characters.
- **What does finding a parcel prove?** Here a parcel that's found on a warm dock stays cold in the record until its keeper says otherwise, and one that's recorded as delivered can't be reported found. The alternative is to let the finder start the warm clock, and to list a delivered parcel that turns up as a discrepancy.

## Rules that must always hold
1. Every parcel has exactly one keeper, and no parcel ever drops out of the record.
2. I stay responsible for a parcel until the station that I offered it to accepts it, and I never become responsible for one that I didn't accept or take in.
3. If I cancel while the receiver accepts, each parcel goes one way or the other, and we both get the same answer.
4. A parcel's warm time is all the time that it has spent out of cold storage, whoever kept it. None is lost, and none is counted twice.
5. A parcel beyond its allowance goes nowhere but inspection.
6. What I was told is recorded stays recorded after a crash or a power cut, and nothing is ever half recorded.
7. The loading order leaves out none of my parcels, and the one with the least warm time left comes first.

## Other rules
- Time is counted in whole seconds. A parcel that has used exactly its allowance is still within it.
- The allowance is checked at the offer and again at the acceptance. A parcel that runs out in between stays on offer until it's canceled or declined, and `offer --wait` stops waiting for it.
- A change is timed when it gets the journal's lock. A report is as of when it began, or of the latest record if that's later.
- A command that names parcels happens to all of them or none. A name that's given twice counts once.
- A parcel is on one offer at a time. Its sender can still move it, but can't deliver it.
- Accepting part of an offer leaves the rest open. A cage's label can be used again, but an offer's number and a parcel's name can't.
- A name is one word of visible characters. Spellings that NFKC makes equal, such as full-width and half-width ones, are the same name, but upper and lower case aren't.
- A station's kind never changes.
- Declining a parcel or reporting it found changes neither its keeper nor its storage. Nothing can be recorded after a delivery.
- A discrepancy is a parcel that has been declined or found elsewhere since its last acceptance, that's beyond its allowance and not at inspection, or that's still open on an offer which was partly accepted or has waited for `--patience`.
- In the loading order, a tie goes to a warm parcel before a cold one, and then to the earlier intake.
- `watch` warns when a warm parcel has five minutes left, and again when it's beyond its allowance.
- If the date is set back, time goes on by the machine's uptime, so printed times stay ahead of the date. A date that's set forward counts as time that passed.
- After a restart, the time is at least the last record's plus the new uptime. Until the next record, every command warns if the date is behind that. A restart is known by an unchanged /etc/machine-id, so a cloned machine needs its own. On another machine, or with no id, only the date counts.
- A command gives up on the journal's lock after 10 seconds. `watch` keeps trying, and so does a waiting sender once it has made its offer. A signal that comes while the sender is trying to cancel makes that try its last, and if it fails, the offer stays open.
- A waiting sender goes on waiting if its output is held up or lost. If the wait itself fails, as it does when the folder is moved, it cancels at once and exits with 3.
- A damaged line in the journal stops every command. Nothing is skipped or repaired, except that whatever follows the last newline is dropped.
