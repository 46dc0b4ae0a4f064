test "a batch that gets no reply holds up the next one, but only until a heartbeat is due" {
  var follower = Follower.new(0)
  _ = follower.begin_request(has_entries: true)
  for _ in 0..heartbeat_ticks {
    expect not follower.can_take_entries()
    follower.tick()
  }

  expect follower.can_take_entries()
}

test "a late rejection doesn't move the next request back" {
  var follower = Follower.new(9)
  late = follower.begin_request(has_entries: true)
  latest = follower.begin_request(has_entries: true)
  follower.note_rejected(Rejected { request: late, retry_from: 2 })
  expect follower.next == 9
  follower.note_rejected(Rejected { request: latest, retry_from: 5 })
  expect follower.next == 5
}
