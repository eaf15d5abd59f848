# Citations across patent families

A TCP broker that spreads a newly cited document to the clerks of related patent applications, and skips the cases that already have it under any number. Everything is saved to disk, so notices wait for a clerk who's away.

## Running it

    stet build
    TOKENS=ann:ann-0123456789abcdef,bob:bob-0123456789abcdef tmp/main --listen 127.0.0.1:7400

TOKENS names each clerk and their token. Use random ones of 16 bytes or more. The data goes in the folder that DATA names, or else in ./data. There's no TLS, so keep the broker on a trusted network or behind a tunnel.

Connect with a line client, such as `nc 127.0.0.1 7400`, and type the lines that are marked `>`:

    > LOGIN ann-0123456789abcdef
    OK ann
    > LINK US16/100,200 US62/000,111
    OK
    > SUBSCRIBE US16/100,200 2
    OK
    > CITE US16/100,200 US7,654,321B2
    OK
    > SAME US7654321B2 EP1500000A1
    OK
    > CITE EP19700001 EP1500000A1
    OK
    > CITE EP19700001 JP2005-123456A
    OK
    > LINK EP19700001 US62/000,111
    OK
    NOTICE 1 US16100200 JP2005-123456A VIA US16100200 US62000111 EP19700001
    > ACK 1
    OK

The last link shows that the European case shares an earlier filing with Ann's. She hears of its Japanese citation, but not of EP1500000A1, which her case has as a US patent.

## The protocol

Each request is one line of up to 1,024 bytes, and gets one reply, in order: `OK …` or `ERR reason` (src/refusal.stet explains each). `OK` means that the change is on disk. After `ERR try_again` or no reply, it may or may not be, and every command is safe to send again.

| Request | Meaning |
|-|-|
| `LOGIN token [number]` | The first line. The number acknowledges notices, as `ACK` does, before any is sent again. |
| `LINK filing filing` | One claims the other as an earlier filing. A link counts in both directions. |
| `CITE filing document` | An examiner cited the document against the filing. |
| `SAME document document` | They're equivalent publications, and so are their other equivalents. |
| `SUBSCRIBE case reach` | Hear of all citations, past and future, up to `reach` links away (1 to 32). A parent is 1 link away, and a sibling 2. Send it again to change the reach. |
| `UNSUBSCRIBE case` | Give the case up, so that another clerk can subscribe. |
| `CLOSE case` | The case receives nothing more, ever. Its links and citations still count. |
| `ACK number` | You've recorded your notices up to and including this one. |
| `STATUS case` | Replies `OK unassigned`, `OK subscribed reach clerk` or `OK closed`. |

A filing or a document is a number of up to 64 letters, digits, hyphens and dots. Letter case, commas and slashes are ignored.

Two kinds of line can arrive between replies, so a client has to keep reading:
- `NOTICE number case document VIA case … source` gives the chain of links from your case to the one where the document was cited. Your notices are numbered from 1. Until you acknowledge one, each of your connections gets it once, under the same number. To see none twice, log in with the last number that you recorded.
- `BYE reason` comes just before the broker closes the connection.

A family may have 10,000 links, and a document 250 numbers. A clerk gets 1,000 notices ahead of their acknowledgments, and the rest wait.

## What's proved

Whatever commands are run, and in whatever order, these hold of every notice that's waiting to be sent or acknowledged (src/promises.stet):
- Its chain is made of real links, and ends at a filing where the document was cited.
- Its case is open, its clerk is that case's subscriber, and the chain is within the current reach.
- When it was made, its case had never been told about or cited with that document or a known equivalent. And no case has two waiting notices about equivalent documents, or one about an equivalent of its own citation.

These are proved of single functions:
- A link, a citation, an equivalence, a subscription or a closing that's accepted is recorded.
- The search of a family finds every relative within the reach, by a shortest chain.
- Once a citation is offered to a case, the case is told exactly when it lacks that document.
- `SAME` joins the two documents' groups, and no others.
- Only its clerk can change the status of a subscribed case, and a closed case stays closed.

The proofs take the store's word for how its tables behave.

## What's only tested

- **That no citation is missed.** Offering each one to each case in reach is compared with a slow model on random commands (src/commands.tests).
- Turning each line into the right call, logging in, writing the waiting notices to the right connections, and surviving crashes and a failing disk (src/main.tests).
- The largest family, with a hundred clerks, on the built server (test/run.stet). There a citation takes about 0.1 s. Catching up is the slow case: when 9,900 subscribed cases were merged into one family, it took five minutes, though other clerks' notices weren't held up.

## How it's built

- **talk.stet** handles a connection, **protocol.stet** parses its lines, and **commands.stet** runs them.
- **broker.stet** is the saved state, whose parts are **links**, **cases**, **equivalents**, **holdings**, **leads** and **mailboxes**. A command saves a fact, and *leads* for the cases that it may concern.
- **dispatcher.stet** follows the leads in the background, which makes the notices.
