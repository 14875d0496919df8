# Notes

## Open questions about the spec
- **Is a half-sent report "unsent"?** The spec says both that half-sent messages resume and that a newer report replaces an unsent one. Here a report is replaced only while the base holds none of it. Otherwise it's finished first, and is marked as superseded when it's shown. If half-sent reports were replaced too, a strip that writes more often than trails come would never be heard. The cost is that an urgent note can expire behind a long one. In 300 simulated tries, a 15-minute note always arrived behind 300 bytes, but was lost 24 times behind 2 kB, and 201 times behind 20 kB.
- **What if the base loses bytes that it confirmed?** That happens if it restarts, or if a finished report fails its checksum. The strip then sends the report from the start, since it could never be shown otherwise. This is the only exception to rule 3.
- **Should the forecast allow for the path's delay?** A strip hears a trail up to 7 ms late, and rule 6 is kept for the trail as the strip hears it. So a piece can outlast the trail itself by that much. Allowing for the longest path lost fewer pieces in simulation (7.1% against 7.9%) but carried 1% fewer bytes, so it isn't done.
- **Should a receipt spend a byte on naming its strip?** It doesn't, to keep the handshake short, so a damaged receipt can pass as another strip's. Two wrong bits can be enough if the strips' numbers differ by an XOR of 17, 34 or 68, as 1 and 16 do. That happened once in 79,000 damaged frames, with four such neighbors under one simulated sky. If the other strip is waiting for a receipt, it may then start its report again, have it shown twice, or lose it.
- **Does the base hear a strip as well as the strip hears the base?** A strip plans by what it hears, so that's assumed. With 3 dB more noise at the base, 47% of pieces were lost in simulation, against 8%, and reports took twice as long. A strip could be given a margin, or a receipt could carry the base's reading.
- **How many strips may share the same trails?** They all answer a trail's first probe, and back off slowly. With 200 bytes an hour each, 6 such neighbors got every report through, 10 got 99%, 20 got 62% and 50 got 3%.
- **Must the link resist a forged or replayed frame, or two strips with one number?** It doesn't. A replayed piece shows an old report as the newest, with the age that it had when it was recorded. A strip can take its twin's receipt for its own, and drop a report that never arrived.

## Rules that must always hold
1. I'm shown a report only when all of it has arrived, exactly as it was written, and only once.
2. The age that I'm shown is the report's true age, whatever the strip's clock says. It never looks fresher than it is.
3. Bytes that the base has confirmed are never sent again, however long the wait and whatever size the pieces are.
4. A newer report from a strip replaces its unsent older one, and an older one never arrives after a newer one.
5. An expired report never uses an opening.
6. A piece is sized to end before the trail is expected to be too weak for its bit rate.
7. The handshake takes very few bytes.

## Other rules
- A report is given up 127 ms before it expires, since a piece of it might not land in time. That includes a half-sent one.
- A report's lifetime isn't sent, so once it's shown, it's for the program to judge it by its age.
- A report that was replaced doesn't come back if the newer one expires first.
- If a piece of a report was aired but never confirmed, a strip spends a handshake on learning whether it arrived, even if there's a newer report.
- The base doesn't probe while an answer may be on its way, even if it's handed a frame late.
- A strip whose hellos go unanswered holds back more and more. It starts afresh after a receipt, or after more than 300 ms of silence.
- Stations keep everything in memory. A strip that restarts loses its reports, and a base that restarts may be sent the last one again.
- A report is any bytes, of any size, and may be empty. For one of several megabytes, the base may be too late with a receipt or two, which only costs another handshake.
