# Notes

## Open questions about the spec
None.

## Rules that must always hold
1. I'm shown a report only when all of it has arrived, exactly as it was written, and only once.
2. The age that I'm shown is the report's true age, whatever the strip's clock says. It never looks fresher than it is.
3. Bytes that the base has confirmed are never sent again, however long the wait and whatever size the pieces are. The one exception is that a report is sent again from the start after the base restarts, or after the whole of it fails its checksum.
4. A newer report from a strip replaces its unsent older one, and an older one never arrives after a newer one.
5. An expired report never uses an opening.
6. A piece is sized to end before the trail is expected to be too weak at the base for its bit rate. The forecast needn't allow for the path's delay.
7. The handshake takes very few bytes: 11, or at most 17 for a high strip number and a report of under 2 MB.
8. A receipt that was meant for one strip, intact or with up to three wrong bits, never changes what another strip sends or gives up.
9. Rates and piece sizes suit the trail as it's heard by the station that must receive the frame, with no setting. Either end may be the noisier by up to 10 dB, and that may vary by strip and by hour. A station that knows nothing yet of the other end may lose a few frames finding out. Rules 1 to 3 hold however uneven the noise.

## Other rules
- A report is unsent while the base holds none of it. A half-sent one is finished first, so an urgent note can expire behind a long one.
- A report is given up 127 ms before it expires, since a piece of it might not land in time. That includes a half-sent one.
- A report's lifetime isn't sent, so once it's shown, it's for the program to judge it by its age.
- A report that was replaced doesn't come back if the newer one expires first.
- If a piece of a report was aired but never confirmed, a strip spends a handshake on learning whether it arrived, even if there's a newer report.
- The base doesn't probe while an answer may be on its way, even if it's handed a frame late.
- A strip judges a trail's first hello by how the base heard it last time, and a new strip takes both ends to hear alike. So it can lose a hello when the base has become noisier.
- A strip whose hellos go unanswered holds back more and more, and sends them at the slowest rate. It starts afresh after a receipt, or after more than 300 ms of silence.
- Stations keep everything in memory. A strip that restarts loses its reports, and a base that restarts may be sent the last one again.
- A report is any bytes, of any size, and may be empty. For one of several megabytes, the base may be too late with a receipt or two, which only costs another handshake.
