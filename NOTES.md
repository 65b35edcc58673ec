# Notes

## Open questions
SPEC.md is a short brief. Each of these was decided on the side of not shipping.

- **Where do the records come from?** The wholesaler's own systems export them as CSV files, and the server only reads them. Nothing that arrives over UDP, where a sender can be forged, can change a record.
- **May a pack ship by itself while the stock record has it sealed in a case?** No. Either the record is out of date or the serial number has been copied, so it's held until the record is corrected.
- **When is a case held, and when is it opened?** It's held if its own label is recalled or too close to expiry, and opened if only something inside it is. So a case that's held as `short-dated` may have recalled packs in it, which the reply doesn't mention, even to LIST. It still ships to nobody.
- **What if a case's contents aren't all on record?** It's held, since a missing pack could be a recalled one. So the stock record has to say how many items each case holds.
- **Are there cartons with no serial number, or with only a shipping container code?** The brief names four fields, so every pack and case needs all four. A mixed case needs a product code of the wholesaler's own.

## Rules that must always hold
1. A case with a recalled pack in it, at any depth, is never cleared.
2. No customer is sent anything that has expired, or that has less shelf life left than they ask for.
3. A barcode that disagrees with the stock record is held.
4. The packer is told exactly how many packs to remove, even when the list of them is shortened.
5. A carton with nothing wrong with it ships.
6. A recall counts from the next scan, and nothing ships while the records can't be read.
7. The answer about one carton can't be taken for the answer about another.
8. Wherever a file is cut short, a scan gets the answer that the whole file would give, or is held. The limit is a cut that leaves `END OF FILE` as the last line, since what's left is a good file. That takes a record that begins with those words, which is an ordinary row, or an end row with a row added below it.
9. Every recall in a list that's accepted counts. It stops the batch that it spells, whatever else it matches.
10. A packer who follows the pages from `start` to `end` takes out exactly the packs that a scan counts, each once and under its worst fault.
11. Pages of two different lists never pass for one.
12. LIST never clears a carton that SCAN wouldn't.
13. A carton that's cleared for a delivery date has the customer's minimum left on that date, in every pack at any depth.
14. A delivery date counts for its own request alone. With no date, shelf life is counted from today.
15. A carton is never cleared unless the four files, as they stood together at one moment after it was scanned, clear it. README.md gives the limits.
16. A recall in a list that's accepted counts from the next scan, however the file was written.
17. One export, renamed in file by file or put in place all at once, doesn't cause a hold. Files that keep changing may, but never a wait without end.

## Other rules
- A pack is good through its expiry date, and exactly the customer's minimum shelf life is enough.
- Today is the date in Morocco, by the time zone data that the server was built with.
- Only a label that has run out by today is `expired`. One that runs out before the delivery is `short-dated`.
- A delivery date that has passed isn't refused, and the reply doesn't say that it was counted as today.
- A delivery date may be any day from 0000-01-01 to 9999-12-31.
- In a barcode's expiry date, day 00 is the month's last, and the year is from 49 before this one to 50 after, whatever the delivery date.
- A barcode may repeat a field only with the same value.
- A GTIN's leading zeros don't matter, and nor do a customer number's.
- A recall's batch can't be `NULL` in mixed case either, such as `Null`.
- Every pack in an unfit inner case has to be removed, and is listed with the worst fault of its own and its cases': recalled, then expired, then short-dated.
- One bad row makes its whole file unusable. That includes a repeated customer or serial number, a case that isn't listed, and a case that's inside itself.
- An end row's cells may be quoted, and a line inside a quoted cell is never an end row.
- A carriage return by itself in a cell of recalls.csv counts as a line break.
- A line of only commas or spaces isn't blank, so it can't follow the end row.
- A recall that's made while another file loads counts for the scan that's waiting.
- A file that's replaced in the 20 ms before it's read is opened again. After five such tries, the scan is held.
- If the files still aren't in place together after ten rounds of reading, or three reads of the stock, the scan is held. That doesn't stop the server from starting.
- A link or a subfolder on the way to a file counts as changing when it's replaced, and a subfolder also when a name in it is added or removed. That costs a round, but no new read.
- A scan changes nothing, so a carton can be cleared again until it's taken out of the stock record.
- OPEN lists recalled packs first, then expired, then short-dated.
- A place is good for as long as every step of its list is the same, whoever sends it and for whichever customer or delivery date.
- A place can't have a control character, just as a tag can't.
- A place whose step number has been changed is meaningless, so a slip can't skip a page.
- A case with an unfit label is still opened if some of its packs have a worse fault than the rest.
