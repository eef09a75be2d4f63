import ./progress { Job }

test "an earlier save leaves off on its latest radio, and each radio on its own dial" {
  var progress = Progress { latest: :curlew }
  progress.jobs[:curlew] = Job { serial: 17, hole: 0 }
  progress.jobs[:wren] = Job { serial: 2, hole: 0 }
  bookmarks = Bookmarks.from_earlier(progress)
  expect bookmarks.left_off() == DialId { model: :curlew, serial: 17 }
  expect Model.all.map(model => Int(bookmarks.dial_of(model).serial)) == [2, 1, 1, 17, 1, 1]
}
