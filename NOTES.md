# Notes

## Open questions
SPEC.md is a short brief. Each of these was decided on the side of not shipping.

- **Where do the records come from?** The wholesaler's own systems export them as CSV files, and the server only reads them. Nothing that arrives over UDP, where a sender can be forged, can change a record.
- **May a pack ship by itself while the stock record has it sealed in a case?** No. Either the record is out of date or the serial number has been copied, so it's held until the record is corrected.
- **When is a case held, and when is it opened?** It's held if its own label is recalled or too close to expiry, and opened if only something inside it is.
- **What if a case's contents aren't all on record?** It's held, since a missing pack could be a recalled one. So the stock record has to say how many items each case holds.
- **Are there cartons with no serial number, or with only a shipping container code?** The brief names four fields, so every pack and case needs all four. A mixed case needs a product code of the wholesaler's own.

## Rules that must always hold
1. A case with a recalled pack in it, at any depth, is never cleared.
2. No customer is sent anything that has expired, or that has less shelf life left than they ask for.
3. A barcode that disagrees with the stock record is held.
4. The packer is told exactly how many packs to remove, even when the list of them is shortened.
5. A carton with nothing wrong with it ships.
6. A recall counts from the next scan, and nothing ships while the records can't be read.
7. The answer about one carton can't be taken for the answer about another.
