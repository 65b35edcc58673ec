# Notes

## Open questions
There are none.

## Rules that must always hold
1. A case with a recalled pack in it, at any depth, is never cleared, and LIST never clears a carton that SCAN wouldn't.
2. No customer is sent anything, at any depth, that has expired or has less shelf life left than they ask for. That's counted from today, and also from the delivery date if this very request has one.
3. A barcode that disagrees with the stock record is held.
4. A carton with nothing wrong with it ships.
5. The packer is told exactly how many packs to remove, even when the list of them is shortened. Following the pages from `start` to `end` takes out just those packs, each once and under its worst fault.
6. The answer about one carton can't be taken for the answer about another, and pages of two different lists never pass for one.
7. Every recall in a list that's accepted counts from the next scan, however the file was written. It stops the batch that it spells, whatever else it matches.
8. A carton is never cleared unless the four files, as they stood together at one moment after it was scanned, clear it. So nothing ships while they can't be read. README.md gives the limits.
9. Wherever a file is cut short, a scan gets the answer that the whole file would give, or is held. The limit is a cut that leaves `END OF FILE` as the last line, since what's left is a good file.
10. One export, renamed in file by file or put in place all at once, doesn't cause a hold. Files that keep changing may, but never a wait without end.

## Other rules
**Dates**
- Today is the date in Morocco, by the time zone data that the server was built with.
- A pack is good through its expiry date, and exactly the customer's minimum shelf life is enough.
- A delivery date may be any day from 0000-01-01 to 9999-12-31.
- In a barcode's expiry date, day 00 is the month's last, and the year is from 49 before this one to 50 after.

**Requests**
- A case needs all four fields, just as a pack does, so a shipping container code isn't enough. A mixed case needs a product code of the wholesaler's own.
- A GTIN is the same product however many leading zeros it has, as long as that makes 8, 12, 13 or 14 digits. At any other length it's refused.
- A customer number's leading zeros don't matter.
- Neither a tag nor a place can have a control character.
- A place isn't tied to the scanner or the customer that it was given for.
- Nothing that arrives over UDP changes a record, so a carton can be cleared again until it's taken out of the stock record.

**What's in the files**
- A carriage return by itself in a cell of recalls.csv counts as a line break.
- An end row's cells may be quoted, and a line inside a quoted cell is never an end row. A row that begins with `END OF FILE` and has more in it is an ordinary row.
- A line of only commas or spaces isn't blank, so it can't follow the end row.

**Files that change**
- A recall that's made while another file loads counts for the scan that's waiting.
- A file that's replaced in the 20 ms before it's read is opened again. After five such tries, the scan is held.
- If the files still aren't in place together after ten rounds of reading, or three reads of the stock, the scan is held. That doesn't stop the server from starting.
- A link or a subfolder on the way to a file counts as changing when it's replaced, and a subfolder also when a name in it is added or removed. That costs a round, but no new read.
