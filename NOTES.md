# Notes

## Open questions about the spec
- **Is a half-sent report "unsent"?** The spec says both that half-sent messages resume and that a newer report replaces an unsent one. Here a report is replaced only while the base holds none of it. Otherwise it's finished first, and is marked as superseded when it's shown. If half-sent reports were replaced too, a strip that writes more often than trails come would never be heard.
- **What if the base loses bytes that it confirmed?** That happens if it restarts, or if a finished report fails its checksum. The strip then sends the report from the start, since it could never be shown otherwise. This is the only exception to rule 3.
- **Should the forecast allow for the path's delay?** A strip hears a trail up to 7 ms late, and rule 6 is kept for the trail as the strip hears it. So a piece can outlast the trail itself by that much. Allowing for the longest path lost fewer pieces in simulation (7.1% against 7.9%) but carried 1% fewer bytes, so it isn't done.

## Rules that must always hold
1. I'm shown a report only when all of it has arrived, exactly as it was written, and only once.
2. The age that I'm shown is the report's true age, whatever the strip's clock says. It never looks fresher than it is.
3. Bytes that the base has confirmed are never sent again, however long the wait and whatever size the pieces are.
4. A newer report from a strip replaces its unsent older one, and an older one never arrives after a newer one.
5. An expired report never uses an opening.
6. A piece is sized to end before the trail is expected to be too weak for its bit rate.
7. The handshake takes very few bytes.

## Other rules
- A report is given up 127 ms before it expires, since a piece of it might not land in time. That includes a half-sent one.
- A report's lifetime isn't sent, so once it's shown, it's for the program to judge it by its age.
- A report that was replaced doesn't come back if the newer one expires first.
- If a piece of a report was aired but never confirmed, a strip spends a handshake on learning whether it arrived, even if there's a newer report.
- The base doesn't probe while an answer may be on its way, even if it's handed a frame late.
- A strip whose hellos go unanswered holds back more and more. It starts afresh after a receipt, or after more than 300 ms of silence.
- Stations keep everything in memory. A strip that restarts loses its reports, and a base that restarts may be sent the last one again.
- A report is any bytes, of any size, and may be empty. For one of several megabytes, the base may be too late with a receipt or two, which only costs another handshake.
