// Generated jobs, whose plans and refusals are checked against the slow models in ../testing.
import ../job { Job }
import ../job_file
import ../planner { NoPlan, make_plan }
import ../report
import ../testing/fitter { Site, expect_can_be_fitted }
import ../testing/houses { House }
import ../testing/jobs { cross_seams, report_or_refusal, site_of }
import ../testing/laying { expect_blanks_can_be_cut, expect_seams_are_listed, expect_sound }
import ../testing/possible {
  allowed_piles, blocks_a_strip, has_a_plan, in_narrower_plain, needs_no_cross_seam,
}
import ../testing/repeats { Repeats }
import ../testing/small_jobs { CrowdedRooms, Hall, RoomWithArms, SmallJob, with_small_pattern }

// `job` has a plan as it stands.
fn expect_no_needless_cross_seam(job: Job) {
  plan = make_plan(Job { ..job, joins: 0 })
  expect_sound(job, plan)
  expect cross_seams(plan).is_empty()
    == allowed_piles(job).any(pile => needs_no_cross_seam(job, pile))
}

fn expect_planned_if_possible(job: Job) {
  plan = make_plan(job) catch NoPlan(refusal) {
    expect not has_a_plan(in_narrower_plain(job)) and not refusal.names.is_empty()
    return
  }

  expect_no_needless_cross_seam(job)
  expect_sound(job, plan)
  expect_seams_are_listed(plan)
  expect_blanks_can_be_cut(plan)

  text = report.write(job, plan)
  expect text.contains("Order {plan.length} cm") and text.contains("The pile runs {plan.pile} ")
  expect_can_be_fitted(site_of(job), text)
}

test "a small job gets a sound plan, if straight cuts can do it" (small: SmallJob) {
  expect_planned_if_possible(small.job())
}

test "a small patterned job gets a sound plan that matches, if narrower plain carpet could" (
  small: SmallJob,
  repeats: Repeats,
) {
  expect_planned_if_possible(with_small_pattern(small.job(), repeats))
}

test "crowded rooms with a winding wall get a sound plan, if straight cuts can do it" (
  rooms: CrowdedRooms,
  repeats: Repeats,
) {
  expect_planned_if_possible(rooms.job())
  expect_planned_if_possible(with_small_pattern(rooms.job(), repeats))
}

test "a hall with many pillars and walls gets a sound plan, if straight cuts can do it" (
  hall: Hall,
  repeats: Repeats,
) {
  set_time_limit(120s)
  expect_planned_if_possible(hall.job())
  expect_planned_if_possible(with_small_pattern(hall.job(), repeats))
}

test "a room with arms gets a plan just if straight cuts can do it, and then on wider rolls" (
  room: RoomWithArms,
) {
  set_time_limit(120s)
  var has_had_a_plan = false
  for strip_width in 1..=12 {
    job = room.job(strip_width)
    is_planned = report_or_refusal(job) is not none
    expect is_planned or not has_had_a_plan
    expect is_planned == has_a_plan(job)
    has_had_a_plan = is_planned
  }
}

test "a house goes from its text to a report that a fitter can follow" (house: House) {
  set_time_limit(120s)
  (text, site) = house.describe()
  job = job_file.parse(text)
  expect (job.pile, job.seam_cost, job.joins, job.min_length)
    == (house.pile, house.seam_cost, house.joins, house.min_length)

  plan = make_plan(job) catch NoPlan(refusal) {
    expect not refusal.names.is_empty()
    for pile in allowed_piles(job) { expect blocks_a_strip(site, pile) }
    return
  }

  expect_can_be_fitted(site, report.write(job, plan))
}

test "a patterned house goes from its text to a report that matches at every seam" (
  house: House,
  repeats: Repeats,
) {
  set_time_limit(120s)
  (text, site) = house.describe()
  pattern = repeats.within(house.roll_width - 2 * house.trim, 1000)
  drop = if pattern.is_half_drop { "half-drop" } else { "" }
  job = job_file.parse("{text}pattern {pattern.across} {pattern.along} {drop}")
  plan = make_plan(job) catch NoPlan(refusal) {
    expect not refusal.names.is_empty()
    expect make_plan(in_narrower_plain(job)) fails NoPlan { .. }
    return
  }

  expect_can_be_fitted(Site { ..site, pattern }, report.write(job, plan))
}
