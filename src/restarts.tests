test "a loop that had a datagram starts as usual, however it was started before" {
  expect next_start(each(Start.all), had_datagram: true, has_any_come: each(true, false)) == :usual
}

test "a loop that had none goes without its buffer, and pauses first if it already did" {
  expect next_start(:usual, had_datagram: false, has_any_come: true) == :frugal
  stopped: Start = each(:frugal, :frugal_after_pause)
  expect next_start(stopped, had_datagram: false, has_any_come: true) == :frugal_after_pause
}

test "the server gives up only if no core has had a datagram" {
  expect next_start(each(Start.all), had_datagram: false, has_any_come: false) is none
  expect next_start(each(Start.all), each(true, false), has_any_come: true) is not none
}
