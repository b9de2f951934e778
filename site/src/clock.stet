// The time, for screens that change when an offer becomes overdue. The server has the last word.
var now = Clock.now()

pub fn has_passed(moment: Moment) -> Bool { moment <= @now }

task keep_time {
  loop {
    @now = Clock.now()
    await sleep(30s)
  }
}
