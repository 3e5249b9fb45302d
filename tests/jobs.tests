// Keeping a job going, in drills that are worked out by hand.

import /drill { Drill }
import /src/fixtures { house, job_opened, rare_readings }

const cellar: u32 = 3
const yard: u32 = 4

fn empty_drill() -> Drill { Drill.new(5, house, rare_readings) }

test "a job needs a place inside that has none, and a stay" {
  var drill = empty_drill()
  drill.report(0, job_opened(cellar, 300))
  expect drill.report(0, job_opened(cellar, 300)) fails :bad_job
  expect drill.report(0, job_opened(0, 300)) fails :bad_job
  expect drill.report(0, job_opened(yard, 0)) fails :bad_job
  expect drill.report(0, job_opened(5, each(u32(0), 300))) fails :unknown_place
  expect drill.report(0, :job_closed(each(yard, 5))) fails :unknown_job
}

test "jobs are listed in the order that they were opened" {
  var drill = empty_drill()
  for place in [cellar, 1, yard] { drill.report(0, job_opened(place, 300)) }
  drill.report(10, :job_closed(cellar))
  drill.report(20, job_opened(cellar, 200))
  expect drill.status().jobs.map(job => (job.place, job.work_seconds))
    == [(1, 300), (yard, 300), (cellar, 200)]
}
