# Notes

## Open questions
- **Can a doubtful character be anything at all?** Here it's what was typed or one of its look-alikes, and any other character rules a shipment out. A clerk with no real guess types `?`.
- **Should the weight rule a shipment out?** Here it only ranks, since a damaged parcel may have leaked or got wet.
- **Is the replacement number a new one?** Here it's the shipment's own number, so that tracking carries on.
- **Which numbers does the carrier use?** The spec doesn't say. Here they're the postal standard UPU S10, as in RB123456785GB.
- **Where does the day's list come from?** The spec calls it made up, so the program makes it from the date, and reads no list.

## Rules that must always hold
1. A candidate never contradicts a character that I marked as certain.
2. A listed shipment that fits all that I typed is never left out.
3. Every replacement number passes its check digit and belongs to a listed shipment.
4. While several candidates remain, the form never chooses one for me.
5. No label is written until I confirm it, and it's for the shipment that I confirmed.
6. The position that I'm sent to look at is the one that best separates the candidates.
