// What matching a pattern does to a plan.
import ../job { Job }
import ../pattern { Pattern }
import ../plan { Plan }
import ../seam_list
import ../testing/jobs { plan_for, report_or_refusal }
import ../testing/small_jobs { SmallJob }

test "a pattern costs the second strip some width, but one seam is still enough" {
  plan = plan_for(["pile down", "pattern 40 64", "room lounge 0,0 750,500"])
  expect plan.length <= 1022 and seam_list.seams_for(plan.pieces).size == 1
}

test "a patterned fill piece is still joined where that pays" {
  expect plan_for(["pile down", "pattern 40 64", "room lounge 0,0 490,500"]).length <= 730
}

test "floors that aren't connected needn't match, along the roll or across it" {
  settings = "pile down\npattern 40 64"
  expect plan_for([settings, "room front 0,0 390,300", "room back 403,17 793,317"]).length == 620
  expect plan_for([settings, "room a 0,0 280,500", "room b 1003,0 1103,500"]).length == 510
}

test "the pattern may move sideways, so that a full strip covers a forbidden area" {
  plan = plan_for([
    "pile down",
    "pattern 100 64",
    "joins 0",
    "room a 0,0 700,500",
    "forbid rug 138,100 526,200",
  ])
  expect seam_list.seams_for(plan.pieces).map(seam => seam.line.left) == [137, 527]
}

test "the pile is chosen by what it costs with the pattern" {
  room = "room a 0,0 740,700"
  expect plan_for([room, "joins 0"]) is Plan { pile: :down, length: 1420, .. }
  expect plan_for([room, "pattern 80 10", "joins 0"]) is Plan { pile: :right, length: 1500, .. }
}

test "a pattern of 1 by 1 only adds its line" (small: SmallJob) {
  line = "The pattern repeats every 1 cm across and 1 cm along, and matches at every seam.\n"
  expect report_or_refusal(Job { ..small.job(), pattern: Pattern { across: 1, along: 1 } })
    == report_or_refusal(small.job()).map(text => text + line)
}
