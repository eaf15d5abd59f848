# Citations across patent families

When a patent examiner cites an earlier document against one application, the firm may want that document reviewed for every related application too. This program is a *broker*, a server that passes the word on. Clerks connect to it over TCP, and tell it which applications are related and what has been cited. It then tells each clerk about the documents that their own applications are missing, and skips any that an application already has under another number. Everything is saved to disk, so the news waits for a clerk who's away.

## The words it uses

- A *filing* is a patent application, named by its number.
- A *link* joins a filing to an earlier one that it claims. All the filings that links join, however indirectly, are a *family*, and each is a *relative* of the others.
- A *citation* records that an examiner cited a *document* against a filing. Two documents are *equivalent* once a clerk has declared them to be the same publication.
- A *case* is a filing that a clerk can look after, which they do by *subscribing* to it. Any filing can be one.
- A subscription's *reach* is how many links away a relative may be, for its citations to count. A parent is 1 link away, and a sibling 2.
- A *notice* tells a case's clerk about a relative's citation, and shows the *chain* of links that leads there. It waits in the clerk's *mailbox* until they *acknowledge* it. The notices that the broker has yet to make for them are their *backlog*.
- A case *has* a document only while it's cited there, or a notice of it is waiting or was acknowledged.

## Running it

Build the broker, and start it with two clerks:

    stet build
    TOKENS=ann:ann-0123456789abcdef,bob:bob-0123456789abcdef tmp/main --listen 127.0.0.1:7400

TOKENS names each clerk and their token. Use random ones of 16 bytes or more. The data goes in the folder that DATA names, or else in ./data. There's no TLS, so keep the broker on a trusted network or behind a tunnel. If it can't start, its exit code is 2 for a bad setting, 3 if another broker is using the data, 4 if the data is damaged, and 1 for anything else.

Connect with a line client, such as `nc 127.0.0.1 7400`, and type the lines that are marked `>`:

    > LOGIN ann-0123456789abcdef
    OK ann
    > LINK US16/100,200 US62/000,111
    OK
    > SUBSCRIBE US16/100,200 2
    OK
    > CITE US16/100,200 US7,654,321B2
    OK
    > SAME US7654321B2 EP1500000A1
    OK
    > CITE EP19700001 EP1500000A1
    OK
    > CITE EP19700001 JP2005-123456A
    OK
    > LINK EP19700001 US62/000,111
    OK
    NOTICE 1 US16100200 JP2005-123456A VIA US16100200 US62000111 EP19700001
    > ACK 1
    OK

Ann subscribes to a US case with a reach of 2. The last link shows that the European case shares an earlier filing with hers. She hears of its Japanese citation, but not of EP1500000A1, which her case has as a US patent.

## The protocol

Each request is one line of up to 1,024 bytes, and gets one reply, in order: `OK …` or `ERR reason` (src/refusal.stet explains each). `OK` means that the change is on disk. After `ERR try_again` or no reply, it may or may not be, and every command is safe to send again.

| Request | Meaning |
|-|-|
| `LOGIN token [number]` | The first line. The number acknowledges notices, as `ACK` does, before any is sent again. |
| `LINK filing filing` | One claims the other as an earlier filing. A link counts in both directions. |
| `CITE filing document` | An examiner cited the document against the filing. |
| `SAME document document` | They're equivalent publications, and so are their other equivalents. |
| `SUBSCRIBE case reach` | Hear of all citations, past and future, up to `reach` links away (1 to 32). Send it again to change the reach. |
| `UNSUBSCRIBE case` | Give the case up, so that another clerk can subscribe. |
| `HAND case clerk` | Make that clerk the case's subscriber in your place, at the same reach. |
| `CLOSE case` | The case receives nothing more, unless it's reopened. Its links and citations still count. |
| `ACK number` | You've recorded your notices up to and including this one. A number above your last gets `ERR no_such_notice`. |
| `STATUS case` | Replies `OK unassigned`, `OK subscribed reach clerk` or `OK closed`. |
| `UNLINK filing filing` | Take back that link, named in either order. |
| `UNCITE filing document` | Take back that citation, under that exact number. |
| `UNSAME document document` | Take back the `SAME` of that pair, named in either order. Documents are equivalent just when the remaining declarations join them. |
| `REOPEN case` | Make a closed case unassigned, so not even its last clerk has it. It catches up once someone subscribes. |

A filing or a document is a number of up to 64 letters, digits, hyphens and dots. Letter case, commas and slashes are ignored. So add the kind code to a patent's number, as in US10,123,456B2, or it's taken for the application US10/123,456. Equivalence is declared, and never guessed, not even that EP1000000A1 is EP1000000B1.

### Notices

Two kinds of line can arrive between replies, so a client has to keep reading:
- `NOTICE number case document VIA case … source` gives the chain of links from your case to the one where the document was cited. Your notices are numbered from 1. Until you acknowledge one, each of your connections gets it once, under the same number. To see none twice, log in with the last number that you recorded.
- `BYE reason` comes just before the broker closes the connection.

`ACK` and `LOGIN` get `ERR not_sent`, and acknowledge nothing, if their number would acknowledge a waiting notice that the broker has never sent you. **On `ERR not_sent`, log in without a number,** and record every notice that comes. A notice counts as sent once the broker has set out to write it to any of your connections, even if a crash or a lost connection then keeps it from arriving. So acknowledge only what you've recorded.

A waiting notice is *withdrawn*, leaving a gap in the numbers, if its case closes, is handed over or turns out to have had the document already, or if its citation or a link of its chain is taken back. Of two waiting notices that turn out to be equivalent, the earlier stays. A line that was already written to a connection can't be called back.

A client that closes just its sending side, as `nc -N` does, gets its replies and the notices that are waiting, and then the connection ends. Notices that are still being made wait for its next connection. If a failing disk holds any back, it gets `BYE try_again`.

### Quotas

A family may have 10,000 links, and a document 250 numbers. A mailbox holds 1,000 notices, and the rest wait in the backlog until the clerk acknowledges some.

### Handing a case over

After `HAND`, the case is the other clerk's alone, and its notices are numbered among theirs. They needn't be connected, and send nothing to accept it. These are checked first, in order, and none of them changes anything:

| If | The reply is |
|-|-|
| An argument is missing or extra, or the case's number is malformed | `ERR bad_arguments` |
| The name isn't exactly one of those in TOKENS, letter case included | `ERR no_such_clerk` |
| The case is closed | `ERR case_closed` |
| The case is already that clerk's, whoever asks | `OK unchanged` |
| The case isn't yours, even if it's unassigned | `ERR not_your_case` |

**What you haven't acknowledged goes with the case.** Its waiting notices, sent or not, are withdrawn from you, as by a correction and with the same limits. The new clerk is then told of all that the case lacks. So acknowledge what you've recorded before you hand over, or they'll hear of it too, even if you acknowledge it just afterward and get `OK`.

To hand over the cases of a clerk who has left, log in with a token for their name and send `HAND`.

### Corrections

A *correction* takes back a fact that was wrong. The corrections are `UNLINK`, `UNCITE`, `UNSAME` and `REOPEN`, and any clerk may send them. The reply is `OK`, or `OK unchanged` if there was nothing to take back. But whenever `UNSAME` leaves two different numbers equivalent, it's `OK still_same first … second`, with a shortest chain of the declarations that join them. A fact that was taken back counts toward no quota, and may be declared again. Nobody's waiting notices can get a correction refused, so long as there's the memory to withdraw them.

- A waiting notice, sent or not, is withdrawn if its chain uses the link, or if it reports the citation. Its number is never used again, and other notices stay as they are.
- Each subscribed case is then told, under new numbers, of every citation within its reach that it now has under no number.
- An acknowledged notice counts for good, and nothing is sent to retract it.
- **You may be told about a document twice.** A notice that was withdrawn, for any reason, counts for nothing, even if you got it or acknowledge its number later. It may never have arrived, and seeing it twice is better than missing it.
- A write that began before the correction can't be called back. So if you're slow to read, a withdrawn notice may still reach you after another connection has got its `OK`.

## Looking after it

### Memory

All of the data is in memory too, which STET_MEMORY can limit, as in `STET_MEMORY=2G`. Give it 64M or more. Below that, the program's own code takes much of the room that's kept spare, and at 24M or less connections are cut off before the data is full.

| The data fills | What happens |
|-|-|
| 70% | The backlogs of clerks whose mailboxes are full are shrunk, to one entry for each case. That loses nothing, but those cases catch up more slowly. |
| 75% | New facts get `ERR try_again`. The other backlogs are shrunk too, but the case that each clerk is on only if notices are stuck. Notices may have to wait, and then the log says `can't make notices for ann: memory is full`. They go on by themselves once there's room. |

**Notices keep coming for as long as new citations are accepted,** if you acknowledge them. They're made and written in smaller batches as memory fills, so in the last percent they can be much slower. The store's working memory counts too, so there a request may be refused at one moment and accepted the next.

A link, a citation or a declaration that's taken back takes no memory for good. What a case acknowledged does, and waiting notices can't be shrunk. So clerks who are away can fill the memory: at 64M, 300 to 400 full mailboxes got everyone's new citations refused, though `ACK`, `HAND`, `CLOSE` and `UNLINK` still worked.

`CLOSE`, `HAND` and a correction need up to a few KB of spare memory for each notice that they withdraw. So do `CITE`, `SUBSCRIBE` and `UNSUBSCRIBE`, for the notices that their case has waiting, and any command that goes through a large family needs a few MB. From about 70% full, a request gets only about a seventieth of the limit. **One that lacks memory gets `ERR try_again`,** leaves no change half made, and keeps its connection. Acknowledge the notices or raise the limit, and send it again. `ACK` itself is saved in steps that fit, so after `ERR try_again` it may have acknowledged the first few.

**A panic can end the broker when memory is short.** A panic is a bug that stops the code. Each batch of notices normally runs in isolation, where a panic only holds up that clerk. But a batch that's stopped for lack of memory is run again without isolation, and a panic in that second run ends the broker. Start it again, and it goes on from what was saved.

### Speed

Catching up is the slow job, since each case goes through all of its relatives' citations, even those that it has already. A case catches up when it's subscribed to, handed over or linked to new relatives. So does each case that lost a notice to an `UNLINK`, or had a backlog then. That clerk's other notices can wait as long. Other clerks' notices don't, but their requests slow down.

| The job | It took about |
|-|-|
| A citation in the largest family, with a hundred clerks | 0.1 s |
| A correction and its notices, among 5,000 cases in families of 50, even if it concerns every family | Under 0.3 s |
| Subscribing to a family of 1,000 cases with 20 citations each | 20 s |
| Subscribing to siblings that all have the same 1,000 citations, though no notice is owed | 20 s for 200 of them, and 135 s for 500 |
| Merging 9,900 subscribed cases into one family | Three to five minutes |
| Another clerk's 2,000 citations, while 20 clerks subscribed to 5,000 cases in families of 50 that shared 200 citations | 14 s, in place of 0.1 s |
| An `UNLINK` that withdraws full mailboxes, which holds up all other changes | A second or two for 100 of them, 6 s for 500, and 20 s for 1,200 |

### Backing up and restoring

To back up, stop the broker with SIGTERM, wait for it to exit, copy the whole data folder (`cp -a data backup`), and start it again. To restore, stop it, move the data folder aside, copy the backup in its place (`cp -a backup data`), and start it. Don't mix the files of the two.

**Never replace the data folder while the broker is running.** It takes a moment to notice, and a change that gets `OK` in that time is lost.

**After a crash, damage to the newest data file can go unnoticed.** If that file has been cut short, the broker starts without the changes that were cut off, even confirmed ones, and only its log says so. After a clean stop, the same damage makes it exit with 4.

A restore forgets everything since the backup, including what was sent and acknowledged. So send the later commands again, and expect some notices twice.

**After a restore, an old number may come again with another document.** Acknowledging it gets `ERR not_sent`, but only until the new notice has been sent to any of that clerk's connections. So tell the clerks of a restore: each should forget their last number, log in without one, and record every notice that comes, even under a number that they've seen.

### Older data

Data from an earlier broker still opens, and that causes no notice. The first start upgrades it before taking any connection, so it needs a disk that can be written. The earlier broker can't read it afterward, so back it up first. **Upgrading may need a higher memory limit than the earlier broker did,** and the upgraded data can leave less room for new facts. If it runs out partway, neither broker opens the data, so start this one again with a higher limit. What older data holds of facts that were already taken back still takes memory.

A broker that had no corrections left two things unrecorded:
- **Which pairs were declared.** Each number of a group counts as declared the same as the group's first in ASCII order. So `UNSAME` of that one and another splits the other off, and `still_same` shows which it is. To split off the first itself, join the others by `SAME`, and then take back each of its pairs.
- **Whether a notice was acknowledged or withdrawn.** One that's no longer waiting counts as withdrawn if, at the upgrade, its case is closed, is cited with that document or an equivalent, or was told about an equivalent sooner. Any other was acknowledged.

## What's proved, and what's only tested

Some of the broker's rules are *proved*: a program has checked the code against them for every possible order of commands. Others are *only tested*, which means that they held in the examples that were tried.

It's proved that:
- A case gets no notice of a document that it already has, under that number or one that's known to be equivalent.
- Every waiting notice shows a real chain of links, within its case's reach, and a closed case has none.
- No citation within a subscribed case's reach is overlooked. Either the case has the document, or the job of telling its clerk is saved.
- No link or citation is forgotten unless a clerk takes it back, and a notice that was never sent can't be acknowledged.
- No clerk can close, take or hand over a case that's another's.

It's only tested that the saved jobs get done, and that their notices reach the clerks as the right lines. So is all that happens in a crash, on a failing disk or when memory runs out, and so are restores and older data. Nothing checks that what a clerk typed is true.

The rest of this section gives the details. Its numbers in parentheses are those of the rules in NOTES.md.

### Proved of the saved data

These hold after every change, whatever commands are run and in whatever order (src/promises.stet, src/coverage.stet, src/progress.stet and src/batch_size.stet).
- **No repeats (1).** When a notice is made, its case has neither that document nor a known equivalent. No case has two waiting notices about equivalent documents, or one about an equivalent of its own citation. An acknowledged notice counts for good, but a withdrawn one may come again.
- **Real chains (2, 3, 8).** A waiting notice's chain is made of links that stand, and ends at a filing whose citation of the document stands. Its case is open, its clerk is that case's subscriber, and the chain is within the current reach.
- **Nothing is missed (3, 4).** For each citation within a subscribed case's reach, even through closed cases, the case has that document or an equivalent, or else the work of telling it is saved. It isn't proved that the work gets done, only that each batch of it that's saved leaves less to do, if the clerk's mailbox has room.
- **Freeing memory does no harm (1, 4).** Shrinking a backlog keeps all of these true, but starts its cases' work over. In a slight shortage, it leaves alone every clerk whose mailbox has room. That a shortage counts as slight while citations are accepted is only tested.
- **A batch of notices stays within the memory that it's allowed,** give or take two entries, however large the family. That goes by an estimate of each entry's size, and leaves out what the batch holds only while it runs.
- **What's taken back leaves no row behind,** and nor does a subscription that has ended. The saved work that it caused stays until its turn comes.
- **Nothing is lost (5, 9).** No link, citation, declaration or closing is forgotten, except by a change that takes back that one fact and no other. A notice is never altered, and its number is never used again. It waits until it's acknowledged, unless:
  - its case is closed or handed over,
  - its citation, or a link of its chain, is taken back, or
  - its case turns out to have the document or an equivalent, by a citation or an earlier notice.
- **No notice falls between two clerks (4, 6).** One that's waiting at a handover neither stays with the old clerk nor counts as acknowledged. If the case then lacks its document, the work of telling the new clerk is saved.
- **Equivalence follows the declarations.** Two documents are equivalent just when a chain of declarations joins them (src/joining.stet).
- **Only what's marked as sent is acknowledged (5, 7).** The broker saves a mark of how far it has sent each clerk's notices. No acknowledgment ends a notice beyond the mark, and none up to the mark is refused. The mark never goes back, and neither a command nor a new notice moves it.

### Proved of each command

These hold of each command once its line has been parsed (`commands.run`, in src/commands.stet and src/effects.stet). Apart from the upgrade, nothing else changes a link, a citation, an equivalence or a case's status, or acknowledges a notice.
- An accepted command records or takes back its own fact, and no other (9). `ACK` removes just that clerk's notices, up to that number.
- A correction withdraws just the notices that relied on its fact. It rightly chooses among `OK`, `OK unchanged` and `OK still_same`, and a `still_same` chain is real.
- Only a new link, a new citation, a changed subscription, a handover or a correction that takes something back adds to the saved work. A command that's sent again adds none.
- A command is refused just for the reasons that `Broker.refusal` lists, in that order. So a valid one is accepted, right up to the quotas, and so is every correction.
- **Nobody can close another clerk's case, change their subscription or hand it over (6).** Neither a refusal nor the reply to `STATUS` depends on another clerk's notices.
- **Nobody can subscribe someone else, except by handing their own case to a clerk who's in TOKENS (10, 11).** That's one change, which keeps the reach, and withdraws just that case's notices.

### Proved of each connection

These hold of a connection (src/talk.stet):
- It makes changes, and reads notices to send, only for the clerk whose token was accepted (6). That a stranger can't ask a case's `STATUS` isn't proved.
- It reads that clerk's next notices in order, and skips none. That it writes each one that it reads is only tested.
- It moves only that clerk's mark, and writes no notice beyond the mark (7).
- A command's reply is only `OK` once the store has confirmed its change. That doesn't cover the number in a `LOGIN`, which is only tested.

### Where the proofs stop

- They take every clerk's word. Any clerk can cite a document against your case, or declare it equivalent to one that your case has, and then you aren't told about it, or about what they did. They can also take back a fact that was right, or reopen a case that you closed and take it.
- They take the store's word for how its tables behave, that a confirmed change is on disk, and that a refused one is discarded. They take the library's word for whose token it is, and for the names in TOKENS.
- They start from an empty broker. Nothing checks these rules at run time, so they aren't checked of an earlier broker's data, or of data that's edited by other means. They don't hold across a restore, which gives out the later notice numbers again.
- They don't cover running out of memory, a failing disk or a panic. A valid command can then get `ERR try_again`, or no reply.
- They say nothing of time, so a clerk might tell from a slow reply, or from `ERR try_again`, that another has a backlog.

### Only tested

A *scene* runs the whole broker on a simulated network, disk and clock. A *script*, in test/, runs the built one.

| What's tested | Where |
|-|-|
| The saved work gets done (4). Every clerk who has some is found, their batches run in the background, and the work ends however often memory is freed. | src/leads.tests, src/scenes/notices.tests, src/commands.tests |
| Cases keep catching up as memory fills, until citations are refused. | test/crowded_family.stet, test/large_family.stet |
| One clerk's failures don't hold up another (12). | src/dispatcher.tests |
| Notices that wait for memory are logged, and go on once there's room. | src/scenes/notices.tests |
| Every command gets a reply once memory is full. | test/replies_when_full.stet |
| Taking back an import really frees memory. So does shrinking the backlogs, so that one clerk who's away can't lock the others out. | test/taking_back.stet, test/absent_clerk.stet |
| Each line becomes the right command, and each outcome and notice the right line. A connection keeps its place in its mailbox, and wakes for a new notice. | src/broker.tests, src/main.tests, src/scenes/ |
| A client that has closed its sending side gets what's waiting, or `BYE try_again`. | test/piping.stet, src/scenes/sending.tests |
| The marks match what's written, even through a restore. A connection marks just the notices of its next write, the mark is on disk first, and another connection's acknowledgment doesn't overtake the write. | src/scenes/sending.tests |
| Marking takes few syncs. It takes one for each write of about 110 KB, which is a full mailbox of ordinary notices or 50 of the longest, and more when memory is short. | src/scenes/sending.tests |
| No withdrawn notice is written once its correction is confirmed (8), since a connection reads its notices just before it writes them. | src/scenes/corrections.tests |
| A handover is whole or not made at all through a crash (11), and the old clerk is written none of the case's notices after its `OK`. A full mailbox of the longest notices can be handed over. | src/scenes/handing_over.tests, test/handover.stet |
| The broker survives crashes and a failing disk. | src/scenes/ |
| Both rules for older data hold, and upgrading causes no notice, on data that earlier brokers really wrote. | src/scenes/older_data.tests |
| A case hears from its nearer relatives first, and a `still_same` chain is a shortest one. | src/broker.tests, src/commands.tests |
| The largest family works with a hundred clerks, and corrections are quick. | test/largest_sizes.stet, test/corrections.stet |
| A bad setting, or data that's in use, gives the right exit code. | test/exit_codes.stet |

The rules are also compared with a slow model on random commands and corrections, both in crowded families of 8 filings and in sprawling ones of 48, with any reach (src/commands.tests).

To check all of this, run `stet prove --thorough`, and then `stet test --thorough --scripts`.

## How it's built

The modules are in src/.
- **talk.stet** handles a connection, **protocol.stet** parses its lines, and **commands.stet** runs them.
- **broker.stet** is the saved state, and what each command does to it. It's made of **links**, **cases**, **equivalents**, **holdings**, **leads** and **mailboxes**. A command saves a fact, and *leads* for the cases that it may concern. A clerk's leads are their backlog.
- **corrections.stet** takes a fact back, and **nearest.stet** finds each case's nearest citation of a document that it may now lack. It shares the search in **spreading.stet** with the walks in **links.stet**.
- **dispatcher.stet** follows the leads in the background, which makes the notices, by the rules in **telling.stet**.
- **folding.stet** replaces each case's leads by one when memory is short, by the rules in **backlogs.stet**, and **memory.stet** says how short it is.
- **upgrading.stet** brings older data up to date, by the rules in **older_data.stet**.
- **promises**, **effects**, **coverage**, **progress**, **batch_size**, **distances** and **joining** are there for the proofs, and do nothing at run time.
