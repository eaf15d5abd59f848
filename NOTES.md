# Notes

## Rules that must always hold
1. Whatever is taken back, and however memory is freed, my case is never told about a document that it has, under that number or one known to be equivalent. It *has* a document only while that's cited there, or a notice of it is waiting or was acknowledged.
2. Every notice shows a real chain of links, from my case to one where the document was cited, and the chain is within the reach that I chose.
3. A closed case receives nothing, but still connects its relatives.
4. My open case misses no citation within my reach, whether the citation, the link or my subscription came last, whatever is taken back, and however memory is freed. So long as the broker accepts new citations, and I acknowledge what I get, every notice that I'm owed reaches me.
5. Nothing that the broker confirmed is lost unless a clerk takes it back. A notice waits for me, even through a crash, until it's withdrawn, or it has been sent to me and I acknowledge it.
6. Only I get my cases' notices, and nobody else can end my subscription, close my case or hand it over.
7. I can acknowledge any notice that I got, even after a crash, unless the data has since been restored from a backup.
8. Once a correction is confirmed, the broker writes no notice that relies on what was taken back, even from a backlog or after a crash.
9. A correction takes back its own fact, and no other.
10. A case is only handed to a clerk who exists.
11. A handover never leaves the case without a clerk or changes its reach, even through a crash.
12. A failure to make one clerk's notices doesn't hold up another's.

## Other rules
- A case has one clerk at a time, and its next clerk is told all that the case lacks, but nothing that the last one acknowledged.
- Any clerk may link, cite, declare an equivalence, ask a case's status, or close a case that has no clerk.
- Filings and documents needn't be registered, so a mistyped number is just another filing or document.
- A clerk can't unsubscribe from a case, or narrow its reach, if that would leave out a notice that they haven't acknowledged. They get `ERR unacknowledged`.
- `UNLINK` or `UNSAME` of a number and itself gets `OK unchanged`.
- A clerk whose name in TOKENS has a space in it can't be named in `HAND`.
- A case hears from its nearer relatives first, among those that it has yet to hear from. A citation that's taken back and made again counts as its filing's latest. A clerk's backlog is worked through in the order of their cases' numbers.
- If a client's requests come within 2 ms of the last reply, or before it, a new notice may wait behind 16 of them.
- While nothing can be saved, a notice that has never been sent waits, and is tried again every 2 seconds. Requests are still answered, and notices that were sent before still go to a new connection.
- If a clerk's notices can't be made, they're tried again within about 2 seconds, and each failure is logged.
- In data from a broker that kept no record of what it sent, every waiting notice counts as not yet sent.
- Verbs may be in either letter case. A refused login, or a line that isn't a command (even an empty one), closes the connection.
- A connection that hasn't logged in may be silent for a minute, and one that has for as long as it likes. One that reads nothing for a minute while the broker is writing is dropped.
