import ./link/helpers { at }

// The proofs would say little if Link's calls couldn't carry a report.
test "a report crosses a Link in pieces, though one is lost, and it may be hurried on its way" {
  does_hurry = each(false, true)
  var link = Link.new(7, 3), shown = List<Report>()
  link.post("dry ".repeat(20), 1h, at(0s), 3, each(Urgency.all))
  for trail in 1..=3 {
    start = at(1m * trail)
    probe = link.probe(start) else panic("no probe")
    hello = link.strip_hears(Arrival { level: 130, ended_at: start + 9ms }.of(probe))
      else panic("no hello")
    link.base_hears(Arrival { level: 130, ended_at: start + 26ms }.of(hello))
    expect link.deliver_receipt(Arrival { level: 130, ended_at: start + 43ms }) is not none
    if trail == 2 and does_hurry { expect link.hurry(3, start + 1s) }
    if trail == 2 { continue }
    if link.deliver_piece(Arrival { level: 130, ended_at: start + 170ms }, 5ms) is some(report) {
      shown.push(report)
    }
  }

  expect shown.map(report => report.body.utf8_lossy()) == ["dry ".repeat(20)]
  if does_hurry { expect shown[0].urgency == :urgent }
}
