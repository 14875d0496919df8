# Notes

## Open questions about the spec
How often may a lone strip lose a hello, for the sake of rule 13? Strips at one distance drown each other's first hellos, so the base can't tell their neighbor at another distance from a lone strip. A lone strip must get receipts for 99% of its frames, so a busy one gives way only once in 100 pieces. If it never runs out of things to send, the others do get turns, but may wait for hours, and a report can expire.

## Rules that must always hold
1. I'm shown a report only when all of it has arrived, exactly as it was written, and only once.
2. The age that I'm shown is the report's true age, whatever the strip's clock says. It never looks fresher than it is.
3. Bytes that the base has confirmed are never sent again, however long the wait, whatever size the pieces are and however often the report is interrupted. The one exception is that a report is sent again from the start after the base restarts, or after the whole of it fails its checksum.
4. A newer report from a strip replaces its unsent older one on the same subject, whichever of them is urgent, and never one on another subject. On one subject, an older report never arrives after a newer one.
5. An expired report never uses an opening.
6. A piece is sized to end before the trail is expected to be too weak at the base for its bit rate. The forecast needn't allow for the path's delay.
7. The handshake takes very few bytes: 11, or at most 17 for a high strip number and a report of under 2 MB, however many subjects are waiting.
8. A receipt that was meant for one strip, intact or with up to three wrong bits, never changes what another strip sends or gives up.
9. Rates and piece sizes suit the trail as it's heard by the station that must receive the frame, with no setting. Either end may be the noisier by up to 10 dB, and that may vary by strip and by hour. A station that knows nothing yet of the other end may lose a few frames finding out. Rules 1 to 3 hold however uneven the noise.
10. A strip never chooses a piece of a routine report while it has an urgent one to send.
11. A hurried report is shown with its true age, counted from when it was posted, and hurrying never makes it last longer.
12. Hurrying one subject never drops a report on another, or changes the order of the reports on the other subjects.
13. Neither a faint path between trails nor a neighbor's distance keeps a strip's report from getting through on good trails.
14. Simulated strips whose new skies have one seed and gap share their trails, whenever they're added or restarted.

## Other rules
- A report is unsent while the base holds none of it.
- Within a strip's urgent line or its routine one, a half-sent report is finished first, and the rest go in the order in which they joined. So an urgent report can expire behind a long urgent one. The exception is a report that was hurried when it was already half sent, which waits for its turn.
- A report joins the back of its line, unless it replaces a live, unsent one in the same line, and then it takes that one's place. If the older one's first piece was aired but never confirmed, a receipt settles which it was.
- An urgent report interrupts a half-sent routine one on another subject, from the next piece that the strip chooses. The routine one resumes at the first byte that the base lacks.
- An urgent report replaces a half-sent routine one on its own subject, for good. In every other case, a half-sent report is finished before a newer one on its subject.
- Hurrying a subject makes its newest report urgent, at the back of the urgent line. That replaces an older, half-sent routine one on the subject, as an urgent post would. A report that's already urgent keeps its place, and a later one has the urgency that it's posted with.
- Hurrying answers yes if the subject's newest report is live and unconfirmed. Otherwise it answers no and changes nothing, even if an older one on the subject is still being sent.
- A half-sent report that's hurried resumes at the first byte that the base lacks, and is shown as urgent. If its last piece had already been sent and arrives, it's shown just once, as routine, though the answer was yes.
- If the base restarts, a half-sent report that's superseded is given up, and the newer one keeps the place that it had.
- A strip that finishes a report goes on to the next while the trail lasts. Changing lines costs a hello and a receipt, and doesn't wait for a probe.
- A report is given up 127 ms before it expires, since a piece of it might not land in time. That includes a half-sent one, and happens when the strip next hears the base. Once it's given up, it has no place to hand on, and can't be hurried.
- A report's lifetime isn't sent, so once it's shown, it's for the program to judge it by its age.
- A report that was replaced doesn't come back if the newer one expires first.
- If a piece of a report was aired but never confirmed, a strip spends a handshake on learning whether it arrived, even if there's a newer report, unless that's an urgent one that replaces a routine one.
- A strip's turn runs from its first receipt until the longest piece has had time to follow its latest. A hello to change lines is part of the same turn, and a piece is answered whoever's turn it is.
- A strip takes a piece as lost if a receipt says just what the one before that piece did. It then plans for a fade of 120 dB a second, until its forecast is under 80. If no piece would fit that, it goes by its forecast.
- The base doesn't probe while an answer may be on its way, even if it's handed a frame late.
- A strip judges a trail's first hello by how the base heard it last time, and a new strip takes both ends to hear alike. So it can lose a hello when the base has become noisier.
- A strip whose hellos go unanswered holds back more and more, and sends them at the slowest rate. A receipt that's late, or that leaves no room for its next piece, counts as no answer. It starts afresh after any other, or on a new trail.
- A strip takes a probe for a new trail after more than 300 ms of silence, or if it's at least 3 dB stronger than the weakest that it has heard on this trail.
- Stations keep everything in memory. A strip that restarts loses its reports, and a base that restarts may be sent the last one on each subject again.
- A report is any bytes, of any size, and may be empty. For one of several megabytes, the base may be too late with a receipt or two, which only costs another handshake.
