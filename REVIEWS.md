# Reviews

## 2027-01-07, of commit 30e058a
Everything here was seen on the built server. Unless it says otherwise, the records are a copy of sample/, and "scan C200" is `SCAN t 1002 01261180000000171739063010MIX9<0x1D>21C200`.

### Bugs, worst first

**1. A case with a recalled pack is told to SHIP if the records are replaced while its scan waits.**

Input: make two copies of sample/, A and B. In B, respell the batch `AX204` as `AX-204` in both stock.csv and recalls.csv, so P5 is recalled in each folder. Add a million loose packs to both stocks, so that loading takes about a second. Start the server with `--records current`, a symbolic link to a third copy. Turn the link to A, scan C200, and turn the link to B 0.5 s later. Each turn is one rename.

- Right answer: `OPEN t 1 1` with P5 recalled, which is what A and B each give alone, or else a hold. SPEC.md says that a case with a recalled pack is never cleared, and README.md offers replacing "the whole folder at once".
- The program: `SHIP t`, three times out of three, with no warning in the log. The next scan says OPEN.

It's the same if B is the export from after the recall was dealt with, with C200 gone from the stock and the recall withdrawn. A gives OPEN, B gives `HOLD t not-in-stock`, and the waiting scan gets `SHIP t`. That one also happens with no link: rename A's stock.csv into place, scan, and 0.5 s later rename in B's stock.csv and then B's recalls.csv. At no moment did the files clear C200.

It takes two updates close together. With no extra packs, turning the link 30 or 50 ms after the scan does it.

**2. A scan isn't held while a writer has a file open, until the writer's first bytes reach the file.**

Input: with a list of no recalls loaded, open recalls.csv as the server's own user, without emptying it (Python's `open(path, "r+")`). Write a list that recalls AX204, don't flush or close it, and scan C200.

- Right answer: `HOLD t records-unavailable`. README.md says that the server "holds scans while a writer has a file open".
- The program: `SHIP t`, until the file is closed. That's the answer of the old list, which is still whole, so the harm is small unless someone relies on that sentence.

**3. Two ignored columns with one name stop every scan.**

Input: a recalls.csv of `product,batch,note,note`, `06118000000013,AX204,a,b` and the end row. Scan C200.

- Right answer: `OPEN t 1 1`, since README.md says that other columns are ignored.
- The program: `HOLD t records-unavailable`. Nothing ships, and the log says that two columns have the same name.

### Gaps for the owner to decide
README.md or NOTES.md names most of these, and the owner has already ruled on the third, the fourth and the fifth.

- **A mistyped year in a delivery date can clear a carton.** On 2027-01-07, with 180 days left on C100 and its packs, `1002@2027-01-11` gets `HOLD t short-dated`, but `1002@2026-01-11` gets `SHIP t`. The customer would refuse it at the door. Should a date that has passed be held?
- **A hold as `short-dated` can hide a recall.** For `1002@2039-01-02`, SCAN and LIST of C200 both say `HOLD t short-dated`, with no word of the recalled P5, so the case may go back on the shelf. Likewise, with C201's own batch recalled, OPEN lists P4 as `recalled`, but a scan of P4 for that date says `short-dated`.
- **A mistyped recall ships the batch, with no warning.** C200 gets `SHIP t` with the batch written as `AX117/AX204`, `'AX204`, `ALL`, `N/A` or `\N`. With `AX117,AX204` unquoted before a `notice` column, only AX117 is recalled. One more that README.md doesn't name: a notice that opens a quote, with a later one that ends in a quote such as `size 5"`, swallows the later recall.
- **The recall of a case's product doesn't follow its packs.** With C201's batch recalled, P4 ships once it's recorded as loose.
- **An end row can pass a damaged list.** C200 gets `SHIP t` after an overwrite in place that stops halfway, and after a cut just behind a first-column note of `END OF FILE`.
- **A case that's exported with `holds` of 0 and no contents is taken for a pack.** C100 then ships while its packs' batch is recalled. So the export mustn't work `holds` out by counting the rows that it found.
- **Each page of a huge list keeps every other packer waiting.** It was 2.7 s a page for a million shuffled packs in one case.

### What else was tried, with no bug found
- 11,200 scans, and every page of their lists, against a separate model: 700 random nested cartons with odd serial numbers and batches, all four GTIN lengths, and expiry and delivery dates on each side of each limit.
- Odd requests and barcodes: 4,096 and 4,097 bytes, leap days, day 00, repeated fields, two requests in one datagram, and forged places.
- About 80 odd CSV files: a byte-order mark, quotes, blank rows, the same content twice, and other spellings of numbers and dates. A GTIN that has lost its zeros down to 11 digits makes its file unusable, which is safe, though NOTES.md says that a GTIN's leading zeros don't matter.
- Files that are missing, renamed over during a read, rewritten in place or through mmap, reached through links, or replaced by a pipe or a folder.
- A sender outside `--scanners`, IPv6, 40 packers at once with different dates, and a place kept over a restart.
- Five million packs (6.5 s and 2.9 GB), cases nested a million deep, a loop of a million cases, a million recalls, and eight reloads with no growth in memory.

Not tried: files that another user owns, and network disks.

## 2027-01-07, second review, of commit dce18fb
The code is the same as in the review above, so its bugs and gaps still stand, and the numbers here go on from its own. Everything was seen on the built server. The records and "scan C200" are as above.

### Bugs, worst first

**4. One export is enough to ship a case with a recalled pack.** This widens bug 1, which says that it takes two updates close together. It doesn't, and nor does it take a large stock.

Input: start on a copy of sample/. Prepare the export from after the recall was dealt with: the same customers.csv and fields.csv, a stock.csv without C200 and all that's in it, and a recalls.csv with no rows. Then put it in place in either way that README.md offers.

- File by file: rename in customers.csv and fields.csv, and scan C200. Then, 10 ms later, rename in stock.csv, and last recalls.csv.
- The whole folder at once: with `--records` a symbolic link, send 100 scans of C200 without waiting for replies, and turn the link to the new folder with one rename.

Right answer: `OPEN t 1 1` or `HOLD t not-in-stock`. Those are the only answers that the files give before, between and after the renames, and SPEC.md says that a case with a recalled pack is never cleared.

The program: `SHIP t`. File by file, it was ten times out of ten at each of 2, 10 and 30 ms, with no warning in the log, and never at 100 ms. It's the same if the export only respells `AX204` as `AX-204` in both files, so that P5 is in stock and recalled before and after. With the link, 36 of 60 single turns gave a SHIP among the 100 replies.

**5. On a memory disk, a recall that's written through mmap is missed.** Few people would update the list this way.

Input: put the records on tmpfs, with `AX999` in place of `AX204` in recalls.csv, and start the server. In Python, open that file with `"r+b"`, map it, `find` the batch, overwrite it with `AX204`, flush, and close both. The file is now the same as sample/'s. Scan C200.

- Right answer: `OPEN t 1 1`. NOTES.md says that a recall counts from the next scan, and README.md says that any write changes a file's size, times or inode, given a clock that ticks within 20 ms.
- The program: `SHIP t`, three times out of three, and still 10 s later, with no warning. It says OPEN once the file is touched. On ext4, the same steps give OPEN at once.

### More gaps for the owner to decide
- **If exports come faster than the stock loads, each waiting scan pays for a load of its own.** With 1.1 million rows renamed in about once a second, 40 packers scanned C100 at the same moment, and the last reply took 57 s. With an export every 2 s, all 40 took 1.4 s. How often will the stock be exported, and how large will it get?
- **A recall that's joined to the header is lost, with no warning.** If a script writes `product,batch,notice` with no line break, and then appends `06118000000013,AX204,Particles` and the end row, the list is accepted as having no recalls. C200 gets `SHIP t`.
- **The server won't start during an export that's written in place.** If a writer has stock.csv open, it exits with 2, as it does for a bad option. A running server would hold scans, and then recover. So whatever restarts it has to try again after a 2.
- **A hold as `contents-unknown` can hide a recall too,** as a hold as `short-dated` can. With C200's `holds` set to 3, LIST says nothing of P5.
- **An emptied case is counted as a pack.** With C201's own batch recalled, OPEN says to take out P4 and P5. Once the record shows that, with C201 holding 0, the next scan says `OPEN t 1 1`, and the one pack is the empty C201.

### What else was tried, with no bug found
- Replacing the folder or its parent, by a link or by renames, with nine spellings of `--records`. Removing the folder and making it again. Folder and link names with accents, Arabic, spaces or bytes that aren't UTF-8. Absolute links, and links that lead out of the folder, which hold scans.
- Twenty failed or slow system calls, injected by strace, including read errors, stale handles, no free descriptors, a read that takes 12 s, and failed sends. A newly recalled pack never shipped, and the next scan was right.
- A list of recalls written a byte at a time while the check for writers is refused, as it would be for another user's file. Every scan was held until the end row was there.
- 200 rewrites that keep a file's size and modification time, and a writer that opens the file five million times during reloads.
- About 90 more odd CSV files: thousands marks, exponents, other date formats, lone CRs, rows that are joined or short, and huge numbers. Two ignored columns with empty names, as a spreadsheet leaves them, don't set off bug 3.
- A million customers, a million products with one serial number, the same recall a million times, 100,000 columns, a 50 MB cell, and a million packs in orders that are hard to sort. Each load or page took under 2 s.
- Empty and 65,507-byte datagrams, 20,000 senders that leave before their reply, and a second server on the same port, which exits with 1.
- SIGTERM during a load, and a 35 s freeze during one. Memory and open files didn't grow over 300,000 pages and 6,300 held scans.

Not tried: a real network disk, a file that another user really owns, and changing the machine's clock.
