# Reviews

## 2027-01-09, of commit 266f86e

I found two bugs. Both need a limit on memory, though the data is well under it. I saw no wrong notice and no lost change.

### 1. One subscription in a large family stops all of a clerk's notices, and they aren't told

Start an empty broker with `STET_MEMORY=64M`, and have Bob send these. They're within the quotas, and take 20 MB.

    CITE US{16000000+i} US7000000B2             for each i from 0 to 9,899
    LINK US{16000000+i} US{16000000+(i-1)/2}    for each i from 1 to 9,899
    LINK US17000000 US16009899
    CITE US{15000000+j/20} US{6000000+j}B2      for each j from 0 to 199,999

Division rounds down, and the last line stands for the rest of the firm's work. Then Ann, who stays connected, sends:

    SUBSCRIBE US17000000 32
    LINK WO1 WO2
    SUBSCRIBE WO1 1
    CITE WO2 D1

**The right answer** is two notices: `US17000000 US7000000B2 VIA US17000000 US16009899`, and `WO1 D1 VIA WO1 WO2`. An open case misses no citation within its reach (rule 4 in NOTES.md). README.md says that when backlogs fill memory, cases only "catch up more slowly", and its one exception is for corrections.

**What it did:** every request got `OK`, and Ann had no notice three minutes later, not even for WO1, which is in another family. `STATUS` and further citations still got `OK`. The only sign was in the broker's log, which kept repeating `can't make notices for ann: "the work ran out of memory"`.
- A restart didn't help.
- After `HAND US17000000 bob`, Ann got her WO1 notices, and Bob stopped getting those of his own case WO3. So any clerk can stop another's notices.
- The notices came after a restart with `STET_MEMORY=1G`.

It also happens with 64-character numbers and almost no other data. Link S0 to S31 in a row, link relatives that each have one citation to S31, and send `SUBSCRIBE S0 32`. It stalled with 9,900 relatives at 128M (7 MB of data), and with 4,000 at 64M (5 MB). A family of 2,000 ordinary numbers only stalled once the data was near the limit.

### 2. While one clerk's notices can't be made, another's come 80 times more slowly

Along with Bob's lines above, send `CITE Q E{i}` for 20,000 documents, `LINK P1 Q` and `LINK P2 Q`. Cy acknowledges every 200th notice. Cy sends `SUBSCRIBE P1 1` before Ann's lines, and `SUBSCRIBE P2 1` after them.

**The right answer** is that both take about as long. README.md says of a slow catch-up that "that clerk's other notices can wait as long, but other clerks' don't".

**What it did:** Cy's 20,000 notices took 0.5 s the first time, and 40 s the second.

### For the owner to decide

README.md or NOTES.md names each of these, so they aren't bugs. I saw each one.
- **Catching up is slow where a family's cases all cite the same documents.** Ann subscribed to 500 siblings that each had the same 1,000 citations. None was owed a notice, but one for her unrelated case waited 135 s. With 200 siblings it waited 21 s.
- **Absent clerks' waiting notices can fill memory.** At 64M, about 375 full mailboxes got everyone's new citations `ERR try_again`. `ACK`, `HAND`, `CLOSE` and `UNLINK` still worked.
- **Any clerk can hide a document from another's case,** by citing it there first. The case's clerk hears nothing of that. Any clerk can also reopen a case that another closed, and take it.
- **A slash is ignored,** so a case that has the application US10/123,456 isn't told of the patent US10,123,456.
- **A notice that's acknowledged just after `HAND` still goes to the new clerk,** though the `ACK` gets `OK`. That's the open question in NOTES.md.
- **A large correction holds up all other changes.** An `UNLINK` that withdrew 500 full mailboxes took 6 s, and one of 1,200 took 20 s.
- **The proofs take the store's word for the disk.** After a kill, I cut the store's newest file in half. The broker started without 61 of 100 confirmed subscriptions, and only its log mentioned the cut. After a clean stop, the same damage made it exit with 4.

### What else I tried, all on the built server
- 36,000 random requests of every kind from three clerks, with kills, against a model that I wrote from README.md. Every reply and notice agreed.
- Six connections handing 20 cases around and citing at once, through 30 kills. No case lost its clerk or its reach, or missed a confirmed citation.
- 25 sets of data from the broker before corrections. Each opened with the same statuses and waiting notices.
- Strangers, HTTP, lines of 1,024 and 1,025 bytes, CR LF, tabs, bytes that aren't UTF-8, huge numbers, documents named `VIA`, half a line, a half-closed connection and the idle limits.
- 3,000 connections of one clerk, a second broker on the same data, and data files that were cut, altered or removed.

## 2027-01-09, second review, of commit 29a105c

I found one bug. Like the two above it needs a limit on memory, but its family has only 50 cases, and not even the log reports it. I saw no wrong notice. I didn't retry the two above, and the code hasn't changed since.

### 1. With memory about 70% full, notices stop while every request gets `OK`

Start an empty broker with `STET_MEMORY=64M`, and the clerks bob and c0 to c29. Bob sends these, on one connection:

    CITE US{16000000+i} US{7000000+j}B2     for each i from 0 to 49, and each j from 0 to 1,999
    LINK US{16000000+i} US62000000          for each i from 0 to 49
    CITE US{15000000+j/20} US{6000000+j}B2  for each j from 0 to 394,999
    CITE US16000049 EP1000000A1

Division rounds down, and the third line stands for the rest of the firm's work. The 30 other clerks log in and stay connected. Each c{i} sends `SUBSCRIBE US{16000000+i} 2`, one straight after another, and then c0 sends:

    LINK WO1 WO2
    SUBSCRIBE WO1 1
    CITE WO2 D1

**The right answer** is a notice of EP1000000A1 for each of the 30, and `WO1 D1 VIA WO1 WO2` for c0. An open case misses no citation within its reach (rule 4 in NOTES.md), and README.md says that at 70% cases only "catch up more slowly". With 350,000 citations in the third line, all 31 notices came in 1.1 s.

**What it did:** every request got `OK`, and five minutes later nobody had a notice. The broker kept a core busy all that time, and still accepted a new citation. Its log had the usual warnings that memory was half and 60% used, but no `can't make notices` and no other error.
- **Ordinary citations set it off too.** Use 391,000 in the third line, and leave out the fourth and c0's three. Have the clerks subscribe 0.3 s apart, so that each catches up. Bob then cites 500 new documents against US16000049, 10 ms apart. All got `OK`, but each clerk was told of only 82, even 90 s later.
- The notices came after a restart, even at 64M.
- The range is narrow, but a growing firm passes through it. The first input also stalled with 390,000. With 415,000, requests began to get `ERR try_again`. If it doesn't stall on a faster machine, try more clerks or a larger family.

### For the owner to decide

None of these is clearly a bug, and I saw each one.
- **An upgrade can need more memory than the earlier broker did,** which "Older data" in README.md doesn't say. At 64M, the broker of f12e137 held 600,000 citations and took more, but today's opened them and refused a new one with `ERR try_again`. With 650,000 equivalences, today's exited with 1 partway through the upgrade, and again at the next start, and the earlier broker would no longer open the data. It opened at 1G.
- **Taking back a wrong import frees little memory.** At 64M, 534,000 citations filled it. After `UNCITE` of them all and a restart, only 107,000 of the same ones fitted.
- **Once memory is full, a case with a full mailbox of the longest notices can't be handed over or closed.** `HAND`, `CLOSE` and `UNLINK` each ended the connection with no reply, at 49 MB of 64. `ACK` still worked. README.md gives such a limit for corrections and `HAND`, but not for `CLOSE`.
- **Replacing the data folder under a running broker can lose a confirmed change.** A `SUBSCRIBE` just after the swap got `OK`, and was gone after a restart. One sent 3 s later got `ERR try_again`. README.md does say to stop the broker first.
- **Catching up slows everyone's requests.** While 20 clerks subscribed to 5,000 cases, in families of 50 that shared 200 citations, another clerk's 2,000 citations took 14 s in place of 0.1 s. An unrelated notice still came in 0.04 s.

### What else I tried, all on the built server
- A real failing disk: syncs and writes that gave EIO or ENOSPC, always or now and then, and a limit on file size. The broker recovered by itself, and each confirmed citation gave one notice.
- Four connections linking, citing, equating and correcting at once, through about 90 stops and kills, with the data often restored from a copy and reached through a link. The clerks were away, and had names such as `a`, `a b`, `ab` and `é`. They then got exactly the notices that were owed, with real chains.
- Upgrades of up to 480,000 citations or 400,000 equivalences at 64M, from the brokers of e33bbd8 and f12e137. Each took under 2 s, and kept its waiting notice.
- A kill and restart with memory full, and `UNCITE` of one document from each of 5,000 cases, which took 4 ms each.
- Ten odd values of TOKENS, a notice during half a line, a blank line amid 53,000 piped requests, and README.md's example.
