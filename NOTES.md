# Notes

## Rules that must always hold
1. I'm shown a report only when all of it has arrived, exactly as it was written, and only once. The exception is that a base that has restarted may show the last one on each subject again.
2. The age that I'm shown is the report's true age, counted from when it was posted, whatever the strip's clock says and even if it was hurried. It never looks fresher than it is.
3. Bytes that the base has confirmed are never sent again, however long the wait, whatever size the pieces are and however often the report is interrupted. The one exception is that a report is sent again from the start after the base restarts, or after the whole of it fails its checksum.
4. A newer report from a strip replaces its unsent older one on the same subject, whichever of them is urgent. On one subject, an older report never arrives after a newer one.
5. Posting on one subject, or hurrying it, never drops a report on another. Nor does hurrying it change the order of the reports on the other subjects.
6. An expired report never uses an opening, and hurrying never makes a report last longer.
7. A strip never chooses a piece of a routine report while it has an urgent one to send.
8. Rates and piece sizes suit the trail as it's heard by the station that must receive the frame, with no setting. So a piece is sized to end before the trail is expected to be too weak at the base for its bit rate, though the forecast needn't allow for the path's delay. Either end may be the noisier by up to 10 dB, and that may vary by strip and by hour. A station that knows nothing yet of the other end may lose a few frames finding out. Rules 1 to 3 hold however uneven the noise.
9. The handshake takes very few bytes: 11, or at most 17 for a high strip number and a report of under 2 MB, however many subjects are waiting.
10. A receipt that was meant for one strip, intact or with up to three wrong bits, never changes what another strip sends or gives up.
11. Neither a faint path between trails nor a neighbor's distance keeps a strip's report from getting through on good trails. The exception is strips at about one distance beside a busy one at another, as README.md says under [Limits](README.md#limits).
12. Simulated strips whose new skies have one seed and gap share their trails, whenever they're added or restarted.

## Other rules
These add to what SPEC.md and README.md say.

### Reports
- A report is any bytes, of any size, and may be empty. For one of several megabytes, the base may be too late with a receipt or two, which only costs another handshake.
- A report's lifetime isn't sent, so once it's shown, it's for the program to judge it by its age.
- A report is given up 127 ms before it expires, since a piece of it might not land in time. That includes a half-sent one, and happens when the strip next hears the base. Once it's given up, it has no place to hand on.
- A report that was replaced never comes back, even if the newer one expires first.

### Their order
- A report joins the back of its line, unless it replaces a live, unsent one in the same line, and then it takes that one's place.
- If a piece of a report was aired but never confirmed, a strip spends a handshake on learning whether it arrived, even if there's a newer report, unless that's an urgent one that replaces a routine one. The receipt settles whether the newer one takes its place.
- If the base restarts, a half-sent report that's superseded is given up, and the newer one keeps the place that it had.
- A strip that finishes a report goes on to the next while the trail lasts. Changing slots, as it does between urgent and routine reports, costs a hello and a receipt, which are part of the same turn and don't wait for a probe.

### The radio
- A frame that the base is handed late doesn't make it probe while another answer may be on its way.
- A strip judges a trail's first hello by how the base heard it last time, and a new strip takes both ends to hear alike. So it can lose a hello when the base has become noisier.
- A receipt that's late, or that leaves no room for the strip's next piece, counts as no answer to its hello. After any other, the strip stops holding back.
- The rise of 3 dB that marks a new trail is measured from the weakest that the strip has heard the base on this one.
- A strip takes a piece as lost if a receipt says just what the one before that piece did. It then plans for a fade of 120 dB a second, until its forecast is under 80. If no piece would fit that, it goes by its forecast.
