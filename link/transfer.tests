import ./helpers { at }

test "the first piece has the age as it's sent, rounded up" {
  transfer =
    Transfer.new(Entry.new("dry", 0, :routine, at(0s), at(1h)), Receipt { tag: 0, count: 0 })
  expect transfer.position(at(90s)) is :first(Heading { size: 3, age_ms: 90_000, .. })
  expect transfer.position(at(90s + 1us)) is :first(Heading { age_ms: 90_001, .. })
}
