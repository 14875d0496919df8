// These watch the air and the pilot's screen, and judge what they see by the rules in NOTES.md.

import ./tests/helpers/skies { started_sky }

// Three strips, whose numbers take one, two and three bytes.
type Sender = first | second | third

type Step =
  | post(Sender, Topic, Urgency, u8, Lifetime)
  | hurry(Sender, Topic)
  | wait(u8)
  | restart(Sender)
  | noise(Sender?, Decibels)

type Topic = Int where 0 <= it <= 2  // With only three, posts often share a subject.
type Decibels = Int where 0 <= it <= 10
type Lifetime = brief | long

fn Sender.id(self) -> StripId { [u16(1), 200, 65_535][Int(self)] }

// What an observer knows of one report. `received` counts the bytes that reached the base, and
// `was_unsent` says that none had when a newer one was posted on its subject. `slot` is the one
// that its last piece was about.
data WatchedReport {
  body: List<u8>,
  subject: Subject,
  urgency: Urgency,
  at: MonotonicTime,
  expires_at: MonotonicTime,
  received: Int = 0,
  was_unsent: Bool = false,
  is_superseded: Bool = false,
  was_aired: Bool = false,
  slot: frames.Slot? = none,
  is_shown: Bool = false,
}

type Observer {
  simulation: Simulation,
  posts: Map<StripId, List<WatchedReport>> = Map(),

  // The serial numbers of the reports that each strip ought to send. Each line is in order.
  queues: Map<StripId, List<Int>> = Map(),

  // Those of the newest report on each subject, until its strip gives it up or hears that it came.
  unconfirmed: Map<StripId, List<Int>> = Map(),
}

// Each byte of a report is its serial number, so that any piece says which report it's from.
fn Observer.post(
  edit self,
  id: StripId,
  size: Size,
  lifetime: Duration,
  subject: Subject = 0,
  urgency: Urgency = :routine,
) {
  now = @simulation.now
  edit posts = @posts.get_or_insert(id, [])
  for edit older in posts {
    if older.subject != subject { continue }
    older.is_superseded = true
    if older.received == 0 { older.was_unsent = true }
  }

  edit queue = @queues.get_or_insert(id, [])
  position = queue.find_where(serial => {
    older = posts[serial]
    older.was_unsent and older.urgency == urgency and now < older.expires_at
  })

  queue.insert(position else queue.size, posts.size)
  edit unconfirmed = @unconfirmed.get_or_insert(id, [])
  unconfirmed.retain(serial => posts[serial].subject != subject)
  unconfirmed.push(posts.size)

  body = List.filled(size, u8(posts.size))
  posts.push(WatchedReport { body, subject, urgency, at: now, expires_at: now + lifetime })
  queue.retain(serial => {
    post = posts[serial]
    is_overruled = post.subject == subject and post.urgency == :routine and urgency == :urgent
    not post.was_unsent and not is_overruled
  })

  @simulation.post(id, body, lifetime, subject, urgency)
}

fn Observer.hurry(edit self, id: StripId, subject: Subject) {
  answer = @simulation.hurry(id, subject)
  edit posts = @posts.get_or_insert(id, [])
  live = @unconfirmed.get_or_insert(id, []).filter(
    serial => posts[serial].subject == subject and @simulation.now < posts[serial].expires_at
  )

  expect answer == not live.is_empty()
  [newest] = live else return
  if posts[newest].urgency == :urgent { return }

  edit queue = @queues[id]
  queue.retain(serial => posts[serial].subject != subject or posts[serial].urgency == :urgent)
  posts[newest].urgency = :urgent
  if not posts[newest].is_shown { queue.push(newest) }
}

fn Observer.restart(edit self, id: StripId, take sky: Sky) {
  @simulation.add_strip(id, sky)
  @queues[id] = []
  @unconfirmed[id] = []
}

fn Observer.watch(edit self, duration: Duration) {
  for event in @simulation.run(duration) {
    match event {
      :frame(crossing) => if crossing.direction == :to_base {
        @check_frame(crossing)
      } else {
        @follow_strip(crossing)
      }
      :report(report, time) => @check_report(report, time)
    }
  }
}

// Works out what a frame from the base does to the reports of a strip that can read it.
fn Observer.follow_strip(edit self, crossing: Crossing) {
  heard = crossing.heard else return
  message = frames.read_from_base(heard.bytes, crossing.strip) else return
  @give_up_expiring(crossing.strip, heard.ended_at)
  if message is :receipt(slot, _, _) { @confirm_shown(crossing.strip, slot) }
}

// When a strip is spoken to, it gives up what would expire within 127 ms of its answer.
fn Observer.give_up_expiring(edit self, id: StripId, heard_at: MonotonicTime) {
  edit queue = @queues.get(id) else return
  posts = @posts.get(id) else return
  horizon = heard_at + 2ms + 127ms
  queue.retain(serial => horizon < posts[serial].expires_at)
  @unconfirmed[id].retain(serial => horizon < posts[serial].expires_at)
}

// A receipt confirms a report that was shown from its slot.
fn Observer.confirm_shown(edit self, id: StripId, slot: frames.Slot) {
  posts = @posts.get(id) else return
  @unconfirmed[id].retain(serial => not (posts[serial].is_shown and posts[serial].slot == slot))
}

fn Observer.check_frame(edit self, crossing: Crossing) {
  edit posts = @posts[crossing.strip]

  // Once a piece has been aired, only a handshake can tell the strip that none of it arrived.
  expect posts.any(
    post => (post.was_aired or not post.was_unsent) and crossing.sent.ends_at() < post.expires_at
  )

  some(:piece(_, piece)) = frames.read_from_strip(crossing.sent.bytes) else return
  queue = @queues[crossing.strip]
  next = queue.first_where(serial => posts[serial].urgency == :urgent) else queue[0]
  expect piece.bytes[0] == next

  edit post = posts[piece.bytes[0]]
  expect not post.was_unsent and crossing.sent.ends_at() < post.expires_at
  expect piece.position.offset() == post.received
  post.was_aired = true
  post.slot = piece.slot()
  if crossing.is_intact() { post.received += piece.bytes.size }
}

fn Observer.check_report(edit self, report: Report, time: MonotonicTime) {
  edit posts = @posts[report.strip]
  serial = Int(report.body[0])
  expect posts[serial..].all(post => post.subject != report.subject or not post.is_shown)
  edit post = posts[serial]
  expect report.body == post.body and post.received == post.body.size and time < post.expires_at
  expect 0ms <= report.age(time) - (time - post.at) < 8ms
  expect report.subject == post.subject and report.urgency == post.urgency
  expect report.is_superseded == post.is_superseded
  post.is_shown = true
  @queues[report.strip].retain(other => other != serial)
}

type Steps = List<Step> where it.size <= 30

test "the rules hold whatever three strips post or hurry, and however the sky and the noise behave" (
  seed: u16,
  steps: Steps,
) {
  var observer = Observer { simulation: Simulation.new(seed) }
  for sender in Sender.all {
    observer.simulation.add_strip(sender.id(), Sky.new(Int(seed) + Int(sender), 3s))
  }

  for step in steps {
    match step {
      :post(sender, subject, urgency, size, lifetime) => observer.post(
        sender.id(),
        1 + Int(size) * 8,
        if lifetime == :brief { 4s } else { 1h },
        subject,
        urgency,
      )
      :hurry(sender, subject) => observer.hurry(sender.id(), subject)
      :wait(tenths) => observer.watch(100ms * (tenths % 64))
      :restart(sender) => observer.restart(sender.id(), Sky.new(Int(seed) - Int(sender), 3s))
      :noise(some(sender), decibels) =>
        observer.simulation.set_strip_noise(sender.id(), F64(decibels))
      :noise(none, decibels) => observer.simulation.set_base_noise(F64(decibels))
    }
  }

  // Whatever went before, each strip's last word on each subject gets through.
  for sender in Sender.all {
    for subject in 0..3 { observer.post(sender.id(), 100, 1h, subject) }
  }

  for _ in 0..120 {
    observer.watch(10s)
    if observer.has_shown_last(3) { break }
  }

  expect observer.has_shown_last(3)
}

fn Observer.has_shown_last(self, count: Size) -> Bool {
  @posts.all((_, posts) => posts.last_items(count).all(post => post.is_shown))
}

// Posts come faster than this strip can send them, and often in the middle of a trail. The noise
// loses enough pieces and receipts to leave it unsure of what has arrived.
test "the rules hold for a busy strip that posts on every subject, and that may hurry them" {
  set_time_limit(120s)
  does_hurry = each(false, true)
  for seed in 0..100 {
    var observer = Observer { simulation: Simulation.new(seed) }, rng = random.new(seed)
    observer.simulation.add_strip(7, Sky.new(seed, 200ms))
    observer.simulation.set_strip_noise(7, F64(seed % 5))
    for _ in 0..250 {
      urgency: Urgency = if rng.below(4) == 0 { :urgent } else { :routine }
      lifetime = if rng.below(3) == 0 { 1ms * rng.below(3_000) } else { 1h }
      observer.post(7, 1 + rng.below(150), lifetime, rng.below(1 + seed % 8), urgency)
      observer.watch(1ms * rng.below(600))
      while does_hurry and rng.below(2) == 0 {
        observer.hurry(7, rng.below(1 + seed % 8))
        if rng.below(2) == 0 { observer.watch(1ms * rng.below(300)) }
      }
    }

    expect observer.posts[7].any(post => post.is_shown)
  }
}

test "the rules hold over a long day, in which tags come round several times" {
  var observer = Observer { simulation: Simulation.new(1) }
  observer.simulation.add_strip(9, Sky.new(1))
  for serial in 0..240 {
    observer.post(9, 20 + serial * 37 % 900, 10m)
    observer.watch(6m)
  }

  expect observer.posts[9].count(post => post.is_shown) > 150
}

test "time passes with no strips, or with nothing to send" {
  var simulation = Simulation.new(1)
  start = simulation.now
  if each(false, true) { simulation.add_strip(1, Sky.new(1)) }
  expect simulation.run(1h).all(event => event is :frame(Crossing { direction: :to_strip, .. }))
  expect 1h <= simulation.now - start < 1h + 1s
}

test "strips that hear the same probes take turns" (seed: u16) {
  var observer = Observer { simulation: Simulation.new(seed) }
  for id in 1..=6 {
    observer.simulation.add_strip(u16(id), Sky.new(seed, 10s))
    observer.post(u16(id), 100, 1h)
  }

  observer.watch(30m)
  expect observer.posts.all((_, posts) => posts[0].is_shown)
}

// How many decibels below the trail's strength each end measures the frames that it hears, on
// average over ten minutes. The base comes first, and then strips 1 and 2.
fn Simulation.measured_noise(edit self, sky: Sky) -> List<F64> {
  var trails = sky, losses = List.filled(3, List<F64>())
  for id in 1..=2 { @post(u16(id), "x".repeat(100_000), 10m) }
  for event in @run(10m) {
    if event is :frame(frame) and frame.heard is some(heard) {
      strength = trails.trail_at(frame.sent.starts_at).strength(frame.sent.ends_at())
      end = if frame.direction == :to_base { 0 } else { Int(frame.strip) }
      losses[end].push(strength - F64(heard.level) / 10.0)
    }
  }

  losses.map(each_end => (each_end.sum() / F64(each_end.size)).round())
}

test "each end hears through its own noise, which can change between runs and outlasts a restart" {
  var simulation = Simulation.new(1)
  sky = started_sky(simulation, 1, 3s)
  for id in 1..=2 { simulation.add_strip(u16(id), sky) }
  expect simulation.measured_noise(sky) == [0.0, 0.0, 0.0]

  simulation.set_base_noise(6.0)
  simulation.set_strip_noise(2, 3.0)
  simulation.add_strip(2, sky)
  expect simulation.measured_noise(sky) == [6.0, 0.0, 3.0]

  simulation.set_base_noise(0.0)
  simulation.set_strip_noise(1, 10.0)
  expect simulation.measured_noise(sky) == [0.0, 10.0, 3.0]
}

// A strip is added or restarted, after so many tenths of a second.
data Addition { sender: Sender, wait: u8 }
type Additions = List<Addition> where it.size <= 8

test "whenever a strip is added, its trails are those of a sky that began with the simulation" (
  seed: u16,
  additions: Additions,
) {
  gap = each(0s, 3s, 1m)
  var simulation = Simulation.new(1)
  var sky = started_sky(simulation, seed, gap)
  var events = List<Event>()
  for addition in additions + [Addition { sender: :first, wait: 100 }] {
    events.append(simulation.run(100ms * addition.wait))
    simulation.add_strip(addition.sender.id(), Sky.new(seed, gap))
  }

  events.append(simulation.run(10s + gap * 10))
  expect not events.is_empty()
  for event in events {
    :frame(probe) = event else panic("nothing was posted")
    expect probe.strength == sky.trail_at(probe.sent.starts_at).strength(probe.sent.starts_at)
  }
}

fn crossings_in(events: [Event]) -> List<Crossing> {
  events.filter_map(event => if event is :frame(frame) { some(frame) } else { none })
}

test "the receipts that a noisy strip doesn't hear are listed, but not the probes" {
  var simulation = Simulation.new(1), listed = List<Crossing>()
  simulation.add_strip(7, Sky.new(77))
  simulation.set_strip_noise(7, 10.0)
  for _ in 0..100 {
    simulation.post(7, "x".repeat(2_000), 6h)
    listed.append(crossings_in(simulation.run(1h)))
  }

  arrived = listed.count(frame => frame.direction == :to_base and frame.is_intact())
  receipts = listed.filter(frame => frame.kind() == :receipt)
  expect arrived * 99 <= receipts.size * 100 <= arrived * 100
  expect receipts.any(frame => frame.heard is none)
  expect listed.all(frame => frame.kind() != :probe or frame.heard is not none)
}

fn Crossing.is_own_receipt(self) -> Bool {
  frames.read_from_base(@sent.bytes, @strip) is some(:receipt(_, _, _))
}

test "a piece's receipt is listed if the trail is open, and no other strip lists it unheard" (
  seed: u16,
  noises: [Decibels; 3],
) {
  var simulation = Simulation.new(seed), sky = started_sky(simulation, seed, 3s)
  for sender in Sender.all {
    simulation.add_strip(sender.id(), sky)
    simulation.set_strip_noise(sender.id(), F64(noises[Int(sender)]))
    simulation.post(sender.id(), "x".repeat(20_000), 5m)
  }

  listed = crossings_in(simulation.run(6m))
  for frame in listed {
    if frame.direction == :to_strip { expect frame.heard is not none or frame.is_own_receipt() }
    if frame.kind() == :piece and frame.is_intact() and frame.heard is some(heard) {
      time = heard.ended_at + 2ms
      is_listed = listed.any(other => other.sent.starts_at == time and other.is_own_receipt())
      expect is_listed == (sky.trail_at(time).starts_at <= time)
    }
  }
}
