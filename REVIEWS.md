# Reviews

## 2027-01-09, of commit 266f86e

I found two bugs. Both need a limit on memory, though the data is well under it. I saw no wrong notice and no lost change.

### 1. One subscription in a large family stops all of a clerk's notices, and they aren't told

Start an empty broker with `STET_MEMORY=64M`, and have Bob send these. They're within the quotas, and take 20 MB.

    CITE US{16000000+i} US7000000B2             for each i from 0 to 9,899
    LINK US{16000000+i} US{16000000+(i-1)/2}    for each i from 1 to 9,899
    LINK US17000000 US16009899
    CITE US{15000000+j/20} US{6000000+j}B2      for each j from 0 to 199,999

Division rounds down, and the last line stands for the rest of the firm's work. Then Ann, who stays connected, sends:

    SUBSCRIBE US17000000 32
    LINK WO1 WO2
    SUBSCRIBE WO1 1
    CITE WO2 D1

**The right answer** is two notices: `US17000000 US7000000B2 VIA US17000000 US16009899`, and `WO1 D1 VIA WO1 WO2`. An open case misses no citation within its reach (rule 4 in NOTES.md). README.md says that when backlogs fill memory, cases only "catch up more slowly", and its one exception is for corrections.

**What it did:** every request got `OK`, and Ann had no notice three minutes later, not even for WO1, which is in another family. `STATUS` and further citations still got `OK`. The only sign was in the broker's log, which kept repeating `can't make notices for ann: "the work ran out of memory"`.
- A restart didn't help.
- After `HAND US17000000 bob`, Ann got her WO1 notices, and Bob stopped getting those of his own case WO3. So any clerk can stop another's notices.
- The notices came after a restart with `STET_MEMORY=1G`.

It also happens with 64-character numbers and almost no other data. Link S0 to S31 in a row, link relatives that each have one citation to S31, and send `SUBSCRIBE S0 32`. It stalled with 9,900 relatives at 128M (7 MB of data), and with 4,000 at 64M (5 MB). A family of 2,000 ordinary numbers only stalled once the data was near the limit.

### 2. While one clerk's notices can't be made, another's come 80 times more slowly

Along with Bob's lines above, send `CITE Q E{i}` for 20,000 documents, `LINK P1 Q` and `LINK P2 Q`. Cy acknowledges every 200th notice. Cy sends `SUBSCRIBE P1 1` before Ann's lines, and `SUBSCRIBE P2 1` after them.

**The right answer** is that both take about as long. README.md says of a slow catch-up that "that clerk's other notices can wait as long, but other clerks' don't".

**What it did:** Cy's 20,000 notices took 0.5 s the first time, and 40 s the second.

### For the owner to decide

README.md or NOTES.md names each of these, so they aren't bugs. I saw each one.
- **Catching up is slow where a family's cases all cite the same documents.** Ann subscribed to 500 siblings that each had the same 1,000 citations. None was owed a notice, but one for her unrelated case waited 135 s. With 200 siblings it waited 21 s.
- **Absent clerks' waiting notices can fill memory.** At 64M, about 375 full mailboxes got everyone's new citations `ERR try_again`. `ACK`, `HAND`, `CLOSE` and `UNLINK` still worked.
- **Any clerk can hide a document from another's case,** by citing it there first. The case's clerk hears nothing of that. Any clerk can also reopen a case that another closed, and take it.
- **A slash is ignored,** so a case that has the application US10/123,456 isn't told of the patent US10,123,456.
- **A notice that's acknowledged just after `HAND` still goes to the new clerk,** though the `ACK` gets `OK`. That's the open question in NOTES.md.
- **A large correction holds up all other changes.** An `UNLINK` that withdrew 500 full mailboxes took 6 s, and one of 1,200 took 20 s.
- **The proofs take the store's word for the disk.** After a kill, I cut the store's newest file in half. The broker started without 61 of 100 confirmed subscriptions, and only its log mentioned the cut. After a clean stop, the same damage made it exit with 4.

### What else I tried, all on the built server
- 36,000 random requests of every kind from three clerks, with kills, against a model that I wrote from README.md. Every reply and notice agreed.
- Six connections handing 20 cases around and citing at once, through 30 kills. No case lost its clerk or its reach, or missed a confirmed citation.
- 25 sets of data from the broker before corrections. Each opened with the same statuses and waiting notices.
- Strangers, HTTP, lines of 1,024 and 1,025 bytes, CR LF, tabs, bytes that aren't UTF-8, huge numbers, documents named `VIA`, half a line, a half-closed connection and the idle limits.
- 3,000 connections of one clerk, a second broker on the same data, and data files that were cut, altered or removed.
