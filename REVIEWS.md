# Reviews

## 2027-01-07, of 97b5123
One bug was found. It isn't about hurrying.

### What was tried
- 300,000 random runs of a real strip and base, against a new model of the tickets' rules. They had posts and hurries on up to eight subjects, empty reports, short lifetimes, lost and repeated frames, and restarts of either station. All 2.7 million reports that were shown had the right words, age and labels, and none was lost against the rules. The order of turns was right too, and was checked in the runs where the base didn't restart.
- Two strips on a half-duplex channel that times each frame, with equal and unequal paths. That found the bug.
- Noise that reads as a probe, in the middle of a handshake. It only cost a hello.
- Reports of 1, 16 and 64 MB, delivered or left to expire. The time grew in step with the size, and a strip's slowest answer took 0.3 ms.
- Zero, negative and endless lifetimes, a report a century old, and clocks that start at `distant_past()`.
- README.md's example in a new project, the demonstration, and the gaps below.

### Bug 1. Two strips at different distances drown each other's pieces, and never take turns
**Input.** A new base, and new strips 1 and 2, whose paths take 2 ms and 7 ms. Each posts 200 bytes, urgent, to last six hours. Both hear the same 100 trails, which are steady at 25 dB, last a second and come a minute apart. The base probes whenever `next_probe_at` comes, and every `Transmission` is sent at its `starts_at`. A frame is lost only if it overlaps another at its receiver, or that station is sending or turning around.

**Right answer.** Both reports are shown, as they are when both paths take 5 ms. link/modem.stet allows any path up to 7 ms, and README.md says that strips take turns, with a limit of about ten under the same trails.

**What happened.** Neither report was shown. The strips sent 1,200 pieces, and the base heard none. This round repeats every 165 ms, with times in ms:

| Frame | Sent at | At its receiver | Fate |
|-|-|-|-|
| Probe | 0 | 2 to 6, and 7 to 11 | heard by both |
| Strip 1's hello | 8 | 10 to 12.5 | heard |
| Strip 2's hello | 13 | 20 to 22.5 | heard |
| Receipt for strip 1 | 14.5 | 16.5 to 19.25 | heard |
| Strip 1's piece | 21.25 | 23.25 to 52.125 | lost under the next two frames |
| Receipt for strip 2 | 24.5 | 31.5 to 34.25 | heard |
| Strip 2's piece | 36.25 | 43.25 to 72.125 | lost under strip 1's piece |

It's the same at 21 dB. At 25 dB, it also happens with 120 bytes and paths of 1 and 5, 2 and 6, or 3 and 7 ms. It wasn't seen with paths 3 ms apart or less, so it takes a near strip and a far one that share a trail. `Simulation` doesn't show it.

Under the fading trails of 500 `Sky` seeds, with a trail a minute, the reports did all arrive, but many openings were wasted. README.md says that seven pieces in eight arrive.

| Paths | 200 bytes each | 2,000 bytes each |
|-|-|-|
| 5 and 5 ms | 1% of pieces lost, median wait 308 s | 5% lost, 821 s |
| 2 and 7 ms | 37% lost, 320 s | 41% lost, 1,877 s |

### Gaps for the owner to decide
Each was seen, and could hurt a pilot. The first five follow README.md or NOTES.md. Limits that the owner has already settled are left out.

1. **Hurrying at the last moment loses two reports.** A six-hour list is half sent, and "ice" is posted on its subject to last a minute. A hurry 59.9 s later answers yes and drops the list, though "ice" is too near its expiry ever to be sent. Nothing is shown, even with a trail at once. Without the hurry, the list is shown. Should the answer be no in a report's last 127 ms?
2. **A restart of the base can lose a live, urgent report.** An urgent, six-hour note is half sent. A one-minute report is posted on its subject, and expires unsent. If the base then restarts, the note is given up, and nothing is shown. Without the restart, it's shown as superseded. Should it be sent again when nothing newer is left?
3. **One hurry silences a strip whose base hasn't been updated.** With the base of 538a807, a half-sent, six-hour list was hurried, and then an urgent, two-hour "CLOSED" was posted on another subject. Neither was shown in 400 strong trails, and neither station gave a warning. Is "update the base first" enough?
4. **A strip's clock that stops in its sleep makes an expired report look fresh.** A one-hour report waited five hours, of which the clock counted a minute. It was shown as 60 s old. Is README.md's warning enough?
5. **A hurry can answer yes and have no effect.** "ice" was shown as routine, and its receipt was lost. A hurry ten minutes later answered yes, and the pilot never learned that it was urgent. Should the pilot be told?
6. **Trails that come very close together lose more than one piece in eight.** One strip with 2,000-byte reports lost 4% of its pieces under `Sky.new(77, 1m)`, 6% with gaps of 3 s, 30% with 200 ms and 44% with none. Every report still arrived. Does so busy a sky matter?

## 2027-01-07, second review, of 116b0bd
Two more bugs were found, one in the link and one in the simulated sky. The numbers of bugs and gaps go on from the review above, whose bug 1 is still open.

### What was tried
All but the demonstration was run from another project, by the package's public calls.
- A weak path that stays open between trails, with 0 to 10 dB of noise at the base. That found bug 2.
- Strips that are added late or restarted under one sky. That found bug 3.
- Trails of 15 to 50 dB that fade at 50 to 300 dB a second, and up to ten strips under one sky, with uneven noise and long reports. See gaps 7 and 8.
- 800,000 posts, with hurries and changing noise, at ten strips whose numbers take one, two and three bytes, under three shared skies. All 675,616 reports that were shown had the right words, strip, subject and age, and came once and in order.
- Two million of a neighbor's pieces, each with three bits changed to give it the shape of a receipt. The strip answered none.
- `Simulation.run` in steps of 1 ms to an hour, which gave much the same waits. Also zero and negative runs, extreme seeds, gaps and noise, and 503 seeds of the demonstration. Nothing panicked.

### Bug 2. A strip that hears the base faintly between trails stays silent through strong ones
**Input.** A new base and one new strip, which posts an urgent "CLOSED" to last two hours. The base has 6 dB of extra noise. The trails are those of `Sky.new(seed)`, one a minute, for seeds 0 to 199, and the strip's number is `seed % 128`. But the path never drops below 9 dB, as might happen for a nearer strip that's also reached by scatter in the lower air. So between trails the strip hears at 9 dB, and the base at 3 dB, which is too weak for any frame. The base probes whenever `next_probe_at` comes, and `Trail.carry` carries each frame.

**Right answer.** "CLOSED" is shown about as soon as it is without the weak path, since the signal is never worse and there's no neighbor to make way for. Rule 9 in NOTES.md allows either end to be 10 dB noisier, at the cost of a few frames.

**What happened.** Under 42 of the 200 skies, "CLOSED" expired unshown, with no warning. Of 25,989 probes that were sent while the path was at 14 dB or more at the base, the strip answered 118. Without the weak path it answered every one.

| Noise at the base | Trails alone | Trails and the weak path |
|-|-|-|
| 6 dB | none expired, median wait 194 s | 42 expired, 2,098 s |
| 10 dB | none expired, 348 s | 71 expired, 4,148 s |

If a frame is carried only at or above its rate's `min_level`, 3 dB of noise is enough, and 41 expired. NOTES.md says that a strip whose hellos go unanswered holds back more and more, but not that a lone one can sit out two hours of trails. `Simulation` has no such path, and doesn't show it.

### Bug 3. Two skies with one seed have different trails if their strips are added at different times
**Input.** In `Simulation.new(1)`, add strips 0 to 9, each with `Sky.new(5)`, and call `run(1m)` after each. Then each posts 200 bytes an hour, to last an hour, for 300 hours.

**Right answer.** About what happens when they're all added at once: 69 of the 3,000 reports expire, and the median wait is 1,013 s. `Sky`'s comment says that "two skies with the same seed have the same trails, as two strips in one valley might".

**What happened.** All 3,000 arrived, with a median wait of 162 s, as if each strip had a sky of its own. It's the same, at 166 s, if they're added together and then restarted a minute apart by `add_strip(id, Sky.new(5))`. So a trial of a crowded valley comes out six times too fast, with no warning.

To see it without a simulation, make two of `Sky.new(1)`. Ask one for `trail_at(t)`, and then both for `trail_at(t + 10m)`. Their trails start 741.6 s and 644.1 s after t.

### Gaps for the owner to decide
7. **Pieces outlast a trail that fades fast, trail after trail.** Trails of 25 dB that fade at 120 dB a second, the fastest that `Sky` makes, came a minute apart over a 5 ms path. Levels were read exactly, and a frame was carried only if the trail was at its rate's `min_level` when the sender finished it. In 100 runs, a six-hour, 200-byte report never arrived, and all 35,900 pieces were lost. One was a frame of 148 bytes at 32 kbit/s, which ended at 16.7 dB and needed 17. At 100 dB a second, the report takes about three trails. `Trail.carry` forgives so small a miss, and lost 7%. But with 2,000 bytes, 200 dB a second and a 2 ms path, it lost 93% on trails of 40 dB, and the report took over twice as many of those as of 30 dB ones. How fast a fade must the link suit?
8. **Ten strips under one sky already lose reports.** Beside nine neighbors with a routine 2,000-byte list each, an urgent, one-hour, 34-byte closure expired under 34 of 300 skies, and its median wait went from 100 s to 1,303 s. Beside five, it expired under 2. With 200 bytes an hour each and 10 dB of noise at the base, ten strips lost 21% of their one-hour reports, six lost 9%, and one alone lost under 1%. Is "about ten" still the right limit?
9. **The simulation's events leave out the receipts that a strip didn't hear at all,** though they list a hello or a piece that the base didn't. With 10 dB of noise at a strip, 4,670 receipts were sent into an open trail, and 3,784 were listed. So a caller would count 15% as lost, where 31% were. Should they be listed?
