# Notes

## Open questions
- **How does a parcel leave the service?** The spec has no end to a parcel's life. Here its keeper records a delivery, which stands for the customer's acceptance and stops the warm clock. A parcel beyond its allowance can't be delivered.
- **Can inspection clear a parcel?** Here it can't. An allowance never changes, so a parcel beyond it stays with an inspection station.
- **Do stations trust each other?** Here they do. Whoever can write to the shared folder can act as any station.

## Rules that must always hold
1. Every parcel has exactly one keeper, and no parcel ever drops out of the record.
2. I stay responsible for a parcel until the station that I offered it to accepts it, and I never become responsible for one that I didn't accept or take in.
3. If I cancel while the receiver accepts, each parcel goes one way or the other, and we both get the same answer.
4. A parcel's warm time is all the time that it has spent out of cold storage, whoever kept it. None is lost, and none is counted twice.
5. A parcel beyond its allowance goes nowhere but inspection.
6. What I was told is recorded stays recorded after a crash or a power cut, and nothing is ever half recorded.
7. The loading order leaves out none of my parcels, and the one with the least warm time left comes first.
