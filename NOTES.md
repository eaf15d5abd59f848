# Notes

## Open questions
- **Can a case have several clerks?** SPEC.md says that no *case* is told twice, and that reach is the *subscriber's* choice. So here a case has one clerk at a time, and its next clerk isn't told what the last one was.
- **Who knows that two publications are equivalent?** SPEC.md names no patent database, so clerks declare it. The broker never guesses from a number, not even that EP1000000A1 is EP1000000B1: some offices reuse a number under another kind code, and a wrong guess would hide a citation.
- **Should mistakes be reversible?** SPEC.md only adds facts. So a link, a citation, an equivalence and a closing are all final.
- **Should any clerk be able to silence another's case?** Today every clerk is trusted, and the broker doesn't record who declared what. So one wrong `SAME` or `CITE` hides a document from someone else's case for good, and anyone can close a case that has no clerk, as in the middle of a handover. The alternative is to keep those commands for named clerks.
- **Should a slash in a number count?** It's ignored, so the application US10/123,456 and the patent US10,123,456 are one number, and a case that has one isn't told about the other. If it counted, US16/100,200 and US16100200 would be two filings, and the numbers already saved have lost their slashes.
- **Will a firm subscribe to thousands of cases in one family?** The quota allows it, but catching up then takes minutes (README.md has the times). Making that fast means spreading each document through the family once, in place of having each case search it, which is a new design.
- **Will the data ever be restored from a backup?** Notice numbers are then given out again, so a client that logs in with its last number acknowledges new notices that it never saw. Preventing that takes a change to the protocol, such as an id for each restore in `LOGIN`.

## Rules that must always hold
1. My case is never told about a document that it already has, under that number or one known to be equivalent.
2. Every notice shows a real chain of links, from my case to one where the document was cited, and the chain is within the reach that I chose.
3. A closed case receives nothing, but still connects its relatives.
4. My open case misses no citation within my reach, whether the citation, the link or my subscription came last.
5. Nothing that the broker confirmed is lost, and a notice waits for me until I acknowledge it, even through a crash.
6. Only I get my cases' notices, and nobody else can end my subscription or close my case.

## Other rules
- Filings and documents needn't be registered, so a mistyped number is just another filing or document.
- Any clerk may link, cite, declare an equivalence, ask a case's status, or close a case that has no clerk.
- A case isn't told about its own citations.
- A case hears from its nearer relatives first, among those that it has yet to hear from. A clerk's backlog is worked through in the order of their cases' numbers.
- A notice that's waiting is withdrawn, leaving a gap in the numbers, if its case closes, or turns out to have had the document already. Of two waiting notices that turn out to be equivalent, the earlier stays. A line that was already written to a connection can't be called back.
- A clerk can't unsubscribe from a case, or narrow its reach, if that would leave out a notice that they haven't acknowledged. They get `ERR unacknowledged`.
- To hand over the cases of a clerk who has left, log in with a token for their name, acknowledge their notices and unsubscribe.
- Verbs may be in either letter case. A refused login, or a line that isn't a command (even an empty one), closes the connection.
- A connection that hasn't logged in may be silent for a minute, and one that has for as long as it likes. One that reads nothing for a minute while the broker is writing is dropped.
