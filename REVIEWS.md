# Reviews

## 2027-01-07, of 97b5123
One bug was found. It isn't about hurrying.

### What was tried
- 300,000 random runs of a real strip and base, against a new model of the tickets' rules. They had posts and hurries on up to eight subjects, empty reports, short lifetimes, lost and repeated frames, and restarts of either station. All 2.7 million reports that were shown had the right words, age and labels, and none was lost against the rules. The order of turns was right too, and was checked in the runs where the base didn't restart.
- Two strips on a half-duplex channel that times each frame, with equal and unequal paths. That found the bug.
- Noise that reads as a probe, in the middle of a handshake. It only cost a hello.
- Reports of 1, 16 and 64 MB, delivered or left to expire. The time grew in step with the size, and a strip's slowest answer took 0.3 ms.
- Zero, negative and endless lifetimes, a report a century old, and clocks that start at `distant_past()`.
- README.md's example in a new project, the demonstration, and the gaps below.

### Bug 1. Two strips at different distances drown each other's pieces, and never take turns
**Input.** A new base, and new strips 1 and 2, whose paths take 2 ms and 7 ms. Each posts 200 bytes, urgent, to last six hours. Both hear the same 100 trails, which are steady at 25 dB, last a second and come a minute apart. The base probes whenever `next_probe_at` comes, and every `Transmission` is sent at its `starts_at`. A frame is lost only if it overlaps another at its receiver, or that station is sending or turning around.

**Right answer.** Both reports are shown, as they are when both paths take 5 ms. link/modem.stet allows any path up to 7 ms, and README.md says that strips take turns, with a limit of about ten under the same trails.

**What happened.** Neither report was shown. The strips sent 1,200 pieces, and the base heard none. This round repeats every 165 ms, with times in ms:

| Frame | Sent at | At its receiver | Fate |
|-|-|-|-|
| Probe | 0 | 2 to 6, and 7 to 11 | heard by both |
| Strip 1's hello | 8 | 10 to 12.5 | heard |
| Strip 2's hello | 13 | 20 to 22.5 | heard |
| Receipt for strip 1 | 14.5 | 16.5 to 19.25 | heard |
| Strip 1's piece | 21.25 | 23.25 to 52.125 | lost under the next two frames |
| Receipt for strip 2 | 24.5 | 31.5 to 34.25 | heard |
| Strip 2's piece | 36.25 | 43.25 to 72.125 | lost under strip 1's piece |

It's the same at 21 dB. At 25 dB, it also happens with 120 bytes and paths of 1 and 5, 2 and 6, or 3 and 7 ms. It wasn't seen with paths 3 ms apart or less, so it takes a near strip and a far one that share a trail. `Simulation` doesn't show it.

Under the fading trails of 500 `Sky` seeds, with a trail a minute, the reports did all arrive, but many openings were wasted. README.md says that seven pieces in eight arrive.

| Paths | 200 bytes each | 2,000 bytes each |
|-|-|-|
| 5 and 5 ms | 1% of pieces lost, median wait 308 s | 5% lost, 821 s |
| 2 and 7 ms | 37% lost, 320 s | 41% lost, 1,877 s |

### Gaps for the owner to decide
Each was seen, and could hurt a pilot. The first five follow README.md or NOTES.md. Limits that the owner has already settled are left out.

1. **Hurrying at the last moment loses two reports.** A six-hour list is half sent, and "ice" is posted on its subject to last a minute. A hurry 59.9 s later answers yes and drops the list, though "ice" is too near its expiry ever to be sent. Nothing is shown, even with a trail at once. Without the hurry, the list is shown. Should the answer be no in a report's last 127 ms?
2. **A restart of the base can lose a live, urgent report.** An urgent, six-hour note is half sent. A one-minute report is posted on its subject, and expires unsent. If the base then restarts, the note is given up, and nothing is shown. Without the restart, it's shown as superseded. Should it be sent again when nothing newer is left?
3. **One hurry silences a strip whose base hasn't been updated.** With the base of 538a807, a half-sent, six-hour list was hurried, and then an urgent, two-hour "CLOSED" was posted on another subject. Neither was shown in 400 strong trails, and neither station gave a warning. Is "update the base first" enough?
4. **A strip's clock that stops in its sleep makes an expired report look fresh.** A one-hour report waited five hours, of which the clock counted a minute. It was shown as 60 s old. Is README.md's warning enough?
5. **A hurry can answer yes and have no effect.** "ice" was shown as routine, and its receipt was lost. A hurry ten minutes later answered yes, and the pilot never learned that it was urgent. Should the pilot be told?
6. **Trails that come very close together lose more than one piece in eight.** One strip with 2,000-byte reports lost 4% of its pieces under `Sky.new(77, 1m)`, 6% with gaps of 3 s, 30% with 200 ms and 44% with none. Every report still arrived. Does so busy a sky matter?
