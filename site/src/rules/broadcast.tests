expect Set.of(Broadcast.all.map(broadcast => broadcast.initial())).size == Broadcast.all.size
expect garbled("Take your partners", 100) == "Take your partners"
expect not garbled("Take your partners", 0).bytes.any(byte => byte is 'a'..='z' | 'T')

fn letters_heard(line: Str, clarity: Percent) -> Int {
  garbled(line, clarity).bytes.count(byte => byte is 'a'..='z')
}

test "more of each line comes through as the signal clears" (broadcast: Broadcast) {
  for line in broadcast.script() {
    expect 0 < letters_heard(line, 30) < letters_heard(line, 70) < letters_heard(line, 100)
  }
}
