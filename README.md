# meteor
This package carries short reports, such as runway notes, from remote airstrips to a base where a pilot can read them. It works by radio that's bounced off meteor trails. A trail lasts only a fraction of a second, so a strip sends what fits, and goes on at the next one, perhaps minutes later. The base shows a report only when all of it has arrived, and says how old it is.

It comes with a simulated sky, so you can try it without a radio. That sky is a simple model, and nothing here has been tried on a real radio.

## Sending a report
In your own project, run `stet add DIR radio/meteor`, where DIR is this folder. Then put this in src/main.stet. It sets up strip number 7, posts a report that's worth sending for two hours, and lets an hour of simulated time pass.

```stet
import radio/meteor/simulation { Simulation }
import radio/meteor/sky { Sky }

fn main() {
  var network = Simulation.new(seed: 1)
  network.add_strip(7, Sky.new(seed: 1))
  network.post(7, "Runway 27: 4 in of new snow, packed", lifetime: 2h)
  for event in network.run(1h) {
    if event is :report(report, now) {
      age = report.age(now).seconds()
      Console.print("strip {report.strip}, {age} s old: {report.body.utf8_lossy()}")
    }
  }
}
```

`stet run` prints this, since the report had to wait for a trail:

    strip 7, 44 s old: Runway 27: 4 in of new snow, packed

To see a whole morning's traffic, with a closure that interrupts a long note, run `stet run demo/main.stet` in this folder.

## What you can rely on
It's proved that a report is shown only when it's complete, just as it was posted and with its true age. It's also proved that a strip never sends bytes that the base already holds, or a report that has expired. [What's proved](#whats-proved) has the full list, and what the proofs take for granted.

That reports do get through, how soon, and in what order the subjects take their turns are [only tested](#whats-only-tested). Read the [limits](#limits) before you depend on it.

## Subjects and urgency
A report has a subject, from 0 to 7, whose meaning is up to you, and it's either urgent or routine. Both a strip and the simulation take them, as in `network.post(7, "CLOSED", 6h, subject: 2, urgency: :urgent)`.

A report is unsent while the base holds none of it. A newer one replaces it only on its own subject. Reports on different subjects may arrive out of the order of posting.

A strip keeps its urgent reports in one line and its routine ones in another, and sends all of the urgent ones first. Within each line, it finishes a half-sent report and then takes the rest in the order that they came. An urgent report interrupts a half-sent routine one, which later resumes where it stopped. If they share a subject, the routine one is dropped instead. In every other case, a half-sent report is finished before a newer one on its subject. NOTES.md has the finer points of the order.

Urgency orders only a strip's own reports, and gives it no advantage over its neighbors. **Urgent reports can keep routine ones waiting until they expire,** so use them sparingly. An urgent report can also expire behind a long urgent one.

## Hurrying a report
To make a report urgent after it's posted, call `strip.hurry(subject, now)`, or `network.hurry(7, subject)` in the simulation. The newest report on that subject joins the back of the urgent line, and is then an urgent report like any other. So it replaces an older, half-sent routine one on its subject. If it's already urgent, it keeps its place. A later report on the subject has the urgency that it's posted with.

It's still the same report, with the same words, age and expiry. If it's half sent, it waits for its turn and then resumes where it stopped. If its last piece has already gone and arrives, it's shown just once, as routine, though the answer was `true`.

The answer is `true` if the subject's newest report is live and unconfirmed, even if it was already urgent. If that has expired, been given up or been confirmed, or there's none, the answer is `false` and nothing changes, even if an older report on the subject is still being sent.

## Using your own modem
With a modem of your own, `import radio/meteor` and drive the two stations yourself. They do no input or output, and their clocks needn't agree.

| Call | What it does |
|-|-|
| `Strip.new(id)` | Makes a strip. Each needs its own number, up to 65,535. |
| `strip.post(body, lifetime, now, subject, urgency)` | Queues a report. If the last two are left out, it's on subject 0 and `:routine`. |
| `strip.hurry(subject, now)` | Makes the newest report on a subject urgent, and says whether it's live and unconfirmed. |
| `strip.receive(heard)` | Takes a `Reception` from the modem, and may return a `Transmission` to send. |
| `strip.has_report(now)` | Says whether a live report is still unconfirmed, on any subject. |
| `Base.new()` | Makes the base. There should be one on a frequency. |
| `base.probe(now)` | Returns a probe to send, once `base.next_probe_at` has come. |
| `base.receive(heard)` | May return a `Response`, with a `reply` to send, and a `report` if one is now complete. |
| `report.age(now)` | Says how long ago the report was posted. If `report.is_superseded`, its strip has since posted a newer one on that subject. |
| `report.subject`, `report.urgency` | Say what it was posted on, and whether it's `:urgent` or `:routine`. |

Send each `Transmission` at its `starts_at`, or not at all. Give each `Reception` the time at which it really ended. A station ignores a frame that began before the last one that it took had ended, so a repeat does no harm.

Give a station a clock that keeps running while it sleeps, or old reports will look fresh. Don't count on `Clock.monotonic()` for that. If you have a counter that does keep running, pass `MonotonicTime.distant_past() + uptime`.

Stations keep everything in memory. A strip that restarts loses its reports, and a base that restarts may be sent the last one on each subject again.

link/modem.stet has what the modem must do, and link/frames.stet has the format.

## How the link works
The base sends a *probe* again and again. A strip that hears one, and has a report, answers with a *hello*. The base replies with a *receipt*, which says how much of the report it holds. That whole handshake is 11 bytes, or up to 17 for a high strip number and a report of under 2 MB.

The strip then sends its report a *piece* at a time, and each gets a receipt. It estimates how fast the trail is fading, and chooses a bit rate (4 to 64 kbit/s) and a piece size to suit. Here, in the demonstration, a strip steps down as its trail fades:

    0:05:38.833    base   probe     1 B at  4 kbit/s, 19.3 dB
    0:05:38.846    strip  hello     4 B at 16 kbit/s, 18.5 dB
    0:05:38.859    base   receipt   6 B at 16 kbit/s, 17.7 dB
    0:05:38.873    strip  piece    64 B at 16 kbit/s, 16.8 dB
    0:05:38.916    base   receipt   6 B at  8 kbit/s, 14.2 dB
    0:05:38.933    strip  piece    27 B at  4 kbit/s, 13.1 dB
    0:05:38.998    base   receipt   6 B at  4 kbit/s,  9.1 dB

The base has two *slots* for each strip, so that it can hold an urgent report beside a half-sent routine one. A strip sends another hello to change from one slot to the other.

Either end may be the noisier, by up to 10 dB, and there's nothing to set. Each station tells the other how strongly it hears, so a frame suits the end that must receive it.

### Taking turns
Strips under the same trails take turns, over any paths of up to 7 ms. The base answers every sound piece, but leaves a hello unanswered in these cases:
- It's another strip's turn, which lasts until the longest piece has had time to follow that strip's latest receipt.
- The strip's own last receipt has yet to be sent.
- The strip has to give way, and this is its first hello on the trail. It may try again at the next probe.

A strip gives way on its next three trails if a neighbor's hello was heard during its turn. If a neighbor then gets a piece through in its place, both give way on three more. Any strip, even a lone one, also gives way once for every 100 of its pieces, in case there are neighbors that the base can't hear. Once it's known to have a neighbor, that's once for every 10.

On every third turn of a strip, its first receipt waits up to 25.5 ms longer, so that the base can hear a farther strip's hello. All of these counts start afresh once a strip has finished a report and sent no piece for ten minutes.

A strip whose hellos get it nowhere holds back more and more, and sends them at the slowest rate. That happens on a faint path between trails too. It starts afresh when a probe follows a silence, or is 3 dB stronger.

### The simulation
To add noise, in decibels, call `network.set_base_noise(6.0)` or `network.set_strip_noise(7, 3.0)` before any run. A frame is carried and measured with the noise of the end that hears it.

New skies with the same seed and gap have the same trails, whenever their strips are added or restarted. The events list each receipt that's sent while its strip's trail is open, heard or not, and leave out the probes that a strip doesn't hear. The simulation has no path between trails, and takes all the hellos to one probe to collide, whatever their strips' distances.

## Limits
- A frame with more than three wrong bits may be accepted. Checksums catch nearly all of those, but worse damage can pass any check. A receipt that passes can make a strip send a report again, or drop one.
- Only about six strips can count on sharing the same trails, and noise lowers that. They all answer a trail's first probe, and drown each other.
- The link makes no promise for a fade of more than 120 dB a second. One that fast needs a trail that starts at about 22 dB at the noisier end, since a weaker one may be over before a piece can follow the handshake.
- Nor does it promise how soon two or more strips at about one distance get a turn, while one at another distance has more to send than the trails can carry. Their hellos drown each other, so they may have to wait for its 100th piece, or several times that. That can take hours, so a report can expire. One long report is enough to slow them. Under fading trails a minute apart, two closures on 7 ms paths waited a median of about ten minutes beside 2,000 bytes on a 2 ms path, against three when all the paths were alike.
- There's no defense against forged or replayed frames. A replayed piece can show an old report as the newest.
- Two strips mustn't have one number. One can take the other's receipt, and drop a report that never arrived.

## Updating older stations
- If your stations run a version without subjects, update the base and its strips together, since their frames differ.
- If they have subjects but no hurrying, update the base first. An older base refuses the pieces of a report that's hurried half sent, which holds up that strip until the report expires.

## What's proved
### From posting to showing
proved.stet joins a real `Strip` to a real `Base`, with real frames. These hold after any posts and hurries on any subjects, restarts, lost frames, fades and frames from other stations:
- A report is shown exactly when its last byte arrives, as it was posted, with its subject and urgency. If it was hurried before its last piece was sent, it's shown as urgent.
- Reports on one subject are shown in the order that they were posted, and each only once. A base that has restarted may show the last one on each subject again.
- The age that's shown is never too young, and is under 8 ms too old, however far apart the two clocks are set. It counts from the posting, even if the report was hurried.
- Each piece starts at the first byte that the base lacks, so nothing that it holds is sent again, however often a report is interrupted, and even if it's hurried.
- A report of which the base holds nothing gives way to a newer one on its subject, and never to one on another. A half-sent one gives way to that newer one in just two cases: it's routine and the newer one is urgent or hurried, or the base restarts.
- Otherwise, a strip keeps a report until it has arrived or is within 127 ms of expiring. A strip that restarts loses all of its reports.
- Hurrying a report doesn't change when it expires, and never drops a report on another subject.
- No piece of a routine report is chosen while the strip has an urgent one to send.
- A piece lands before its report expires.
- No piece is too fast for the level at which the base last heard that strip, however strongly the strip hears.
- A strip with something to send answers a receipt that's on time, if its forecast has room for a 33-byte frame and nothing was posted after the receipt came. The answer is a piece, or a hello to change slots.

The proofs in proved.stet take these for granted:
- No two strips have one number.
- A piece or a receipt arrives intact, before any later frame or restart, or else it's lost or refused. Apart from that, a report's size and checksum are checked before it's shown, every time.
- Another strip's receipt isn't so damaged that it passes as this one's, which takes four wrong bits or more.
- For ages and expiry, a frame starts on time, its path takes at most 7 ms, its `Reception` has the time at which it really ended, and the clocks run at the same speed. Any drift is added to the age's error, so a strip's clock that runs slow makes a report look fresher.

### Each station by itself
- No frame can make a station overflow or index out of range, short of 2^56 unanswered hellos on one trail. The base has one deliberate panic, for a state that its own test has just ruled out.
- A strip sends a frame only if it has a report that will still be live 127 ms after the frame starts. `has_report` says yes exactly when it holds one that hasn't expired.
- `hurry` says yes exactly when the strip still holds the subject's newest report and that hasn't expired. If it says no, or the report was already urgent, nothing changes.
- No strip accepts another's intact receipt, or any receipt that fails its checksum.
- A frame that a station is handed again, or after a later one that it took, gets no answer and changes nothing, unless the station has restarted since.
- A strip with a report that it may still send answers the first probe after more than 300 ms of silence, and any probe that's at least 3 dB stronger than the last frame that it took.
- The base answers every sound piece that isn't a repeat or out of order. It answers such a hello too, unless it's another strip's turn, its own receipt has yet to go, or the base has it down to give way. Which strips have to give way is only tested.
- The base doesn't probe until the slowest answer has had time to arrive, and waits no longer than that. Nor does it answer another strip's hello until the longest piece has had time to follow its latest receipt.

### Frames and rates
- Each frame reads back as it was written, with a level rounded down to 1 dB in a hello (0 to 63) and 0.5 dB in a receipt (0 to 127.5). A probe is 1 byte, and a hello 4 to 6. A receipt is at most 2 bytes longer than its strip's hello while the base holds under 128 bytes of the report, and at most 4 longer under 2 MB.
- A piece's whole frame ends within 120 ms, and before the strip's forecast for the base drops below what its rate needs. The planner finds such a piece whenever there is one.
- A hello or a receipt goes at the fastest rate that leaves 3 dB in hand, or the slowest if none does. That's judged by the sender's reading, plus the difference that it has noted between the two ends. A receipt that waits for far hellos keeps 6 dB. If a strip answers a probe and gets no receipt, its next hello on that trail goes at the slowest rate.

## What's only tested
Tests check the following, but no proof covers it.
- A receipt's checksum catches any one, two or three wrong bits, so that every strip refuses it.
- A station refuses a frame that was meant for it but has one or two wrong bits or the wrong length, and the bytes are those of the format in link/frames.stet.
- Waiting reports take their turns, and one another's places, in the order that's given above and in NOTES.md. So does a hurried report, and the other subjects keep their order.
- A note which is hurried as it's posted arrives just when an urgent one would.
- Urgency gives no advantage over a neighbor, and a closure's median wait is at most a fifth longer behind a half-sent note than alone.
- Reports do get through, and strips take turns. On steady one-second trails, two strips on any paths each get 200 bytes through within three trails, and no six-hour closure expires beside up to five neighbors that never stop sending.
- A faint path between trails adds at most a fifth to a closure's median wait, and a strip answers at most one probe in ten on it.
- Reports get through on fades of up to 120 dB a second. A strip that loses a piece plans for that fade, for as long as its trails look fast.
- Simulated skies share their trails, and the simulation lists the frames that it should.
- The stations keep track of uneven noise. On a steady trail, a restart or a change of noise costs one hello at most. Under the simulated sky, 3, 6 or 10 dB at one end loses at most one piece in eight, and the median wait is at most a fifth longer than with that noise at both.
- A strip ignores a receipt that's late or that it didn't ask for, and stops answering probes once it has heard that its report arrived.
- A strip answers within its 2 ms, even with a report of 64 MB.
- The forecast follows the fade, and the planner chooses the fastest piece. For one strip, with trails that are seconds apart or more, at least seven pieces in eight arrive. No fixed rate and size carries as many bytes. The best of them for short reports does about as well on those, and far worse on long ones.

simulation.tests checks rules 1 to 7 in NOTES.md, and the order of reports, from outside, by watching the air as the noise changes.

bench/main.stet simulates a month of 20 strips that each post 200 bytes an hour, with a trail a minute, in a few seconds. Every report arrives, half of them within 166 seconds and 99% within 862. It also sends one report of 20 MB, which arrives after 21 days.
