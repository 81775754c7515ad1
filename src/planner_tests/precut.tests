// The line that `precut` adds to a report.
import ../job { Job }
import ../job_file
import ../testing/fitter { Site, expect_can_be_fitted }
import ../testing/houses { House }
import ../testing/jobs { report_for, report_or_refusal, site_of }
import ../testing/repeats { Repeats }
import ../testing/small_jobs { SmallJob, with_small_pattern }

// Returns the report with precut, which has to be the one without it, and one more line.
fn precut_report(job: Job) -> Text? {
  precut = report_or_refusal(Job { ..job, is_precut: true })
  others = precut.map(text => text.lines().filter(line => not line.starts_with("Have the shop ")))
  expect others.map(lines => lines.join("\n") + "\n") == report_or_refusal(job)
  precut
}

fn expect_precut_ending(job: Str, ending: Str) {
  without = job_file.parse(job.lines().filter(line => not line.starts_with("precut")).join("\n"))
  expect job_file.parse(job) == Job { ..without, is_precut: true }
  expect precut_report(without) is some(text) and text.ends_with("\n\n{ending}\n")
}

test "with precut, the shop cuts where a wide piece ends" {
  job = """
    roll 400
    trim 5
    pile down
    precut
    room lounge 0,0 780,0 780,300 390,300 390,500 0,500
    """
  expect_precut_ending(job, """
    Piece  Cut        Across  Along    Lies from
    A      400 x 510  0-400   0-510    0,0 to 390,500
    B      400 x 310  0-400   510-820  390,0 to 780,300

    ORDER
    Order 820 cm of the 400 cm roll.
    Have the shop cut it into 2 lengths: 510, 310 cm.
    That's 32.80 m² of carpet for 31.20 m² of floor, with 5 cm to trim round each piece.
    """)
}

test "a patterned roll's unused stretch is part of the next length" {
  job = """
    roll 400
    trim 5
    pile down
    pattern 39 64
    precut
    room lounge 0,0 780,0 780,300 390,300 390,500 0,500
    """
  expect_precut_ending(job, """
    Piece  Cut        Across  Along    Lies from
    A      400 x 510  0-400   0-510    0,0 to 390,500
    B      400 x 310  0-400   512-822  390,0 to 780,300

    ORDER
    Order 822 cm of the 400 cm roll.
    Have the shop cut it into 2 lengths: 510, 312 cm.
    That's 32.88 m² of carpet for 31.20 m² of floor, with 5 cm to trim round each piece.
    The pattern repeats every 39 cm across and 64 cm along, and matches at every seam.
    """)
}

test "fill pieces that lie side by side come in one length" {
  job = """
    precut  # it has to go upstairs
    roll 400
    trim 5
    pile down
    room lounge 0,0 490,480
    """
  expect_precut_ending(job, """
    Piece  Cut        Across   Along    Lies from
    A      400 x 490  0-400    0-490    100,0 to 490,480
    B      110 x 170  0-110    490-660  0,0 to 100,160
    C      110 x 170  110-220  490-660  0,160 to 100,320
    D      110 x 170  220-330  490-660  0,320 to 100,480

    ORDER
    Order 660 cm of the 400 cm roll.
    Have the shop cut it into 2 lengths: 490, 170 cm.
    That's 26.40 m² of carpet for 23.52 m² of floor, with 5 cm to trim round each piece.
    """)
}

test "a piece is wide if it's a centimeter more than half the roll" {
  job = """
    roll 400
    trim 5
    pile down
    seam-cost 1000
    room a 0,0 191,400
    room b 201,0 392,300
    room c 402,0 593,250
    precut
    """
  expect_precut_ending(job, """
    Piece  Cut        Across  Along    Lies from
    A      201 x 410  0-201   0-410    0,0 to 191,400
    B      201 x 310  0-201   410-720  201,0 to 392,300
    C      201 x 260  0-201   720-980  402,0 to 593,250

    ORDER
    Order 980 cm of the 400 cm roll.
    Have the shop cut it into 3 lengths: 410, 310, 260 cm.
    That's 39.20 m² of carpet for 18.15 m² of floor, with 5 cm to trim round each piece.
    """)
}

test "a piece of exactly half the roll isn't wide" {
  job = """
    roll 400
    trim 5
    pile down
    precut
    room a 0,0 190,300
    room b 200,0 390,300
    room c 400,0 590,300
    """
  expect_precut_ending(job, """
    Piece  Cut        Across   Along    Lies from
    A      200 x 310  0-200    0-310    0,0 to 190,300
    B      200 x 310  200-400  0-310    200,0 to 390,300
    C      200 x 310  0-200    310-620  400,0 to 590,300

    ORDER
    Order 620 cm of the 400 cm roll.
    Have the shop send it in one length.
    That's 24.80 m² of carpet for 17.10 m² of floor, with 5 cm to trim round each piece.
    """)
}

test "no cut is needed at the end of the order" {
  job = """
    roll 400
    trim 5
    precut
    room box 0,0 300,200
    """
  expect_precut_ending(job, """
    Piece  Cut        Across  Along  Lies from
    A      310 x 210  0-310   0-210  0,0 to 300,200

    ORDER
    Order 210 cm of the 400 cm roll.
    Have the shop send it in one length.
    That's 8.40 m² of carpet for 6.00 m² of floor, with 5 cm to trim round each piece.
    """)
}

const flat_job: [u8] = embed "../../examples/flat.job"

test "the shop isn't asked to cut through a piece that runs on beside a wide one" {
  // A ends at 560. B ends at 1120, but C runs from 850 to 1290.
  expect report_for("precut\n{flat_job.utf8_lossy()}")
    .contains("\nHave the shop cut it into 2 lengths: 560, 730 cm.\n")
}

const left_out_report: [u8] = embed "../../test/precut_left_out.out"

test "the report doesn't say when precut leaves out its only cut" {
  expect report_for("""
    roll 400
    trim 5
    pile down
    precut
    room front 0,0 220,400
    room back 0,410 220,810
    room hall 230,0 330,810
    """)
    == left_out_report.utf8_lossy()
}

test "precut only adds its line, whose lengths hold every piece whole" (
  small: SmallJob,
  repeats: Repeats?,
) {
  job = if repeats is some(given) { with_small_pattern(small.job(), given) } else { small.job() }
  text = precut_report(job) else return
  expect_can_be_fitted(Site { ..site_of(job), is_precut: true }, text)
}

test "in a house, precut only adds its line, whose lengths hold every piece whole" (
  house: House,
  repeats: Repeats?,
) {
  set_time_limit(120s)
  (job_text, site) = house.describe()
  pattern = repeats.map(given => given.within(house.roll_width - 2 * house.trim, 1000))
  text = precut_report(Job { ..job_file.parse(job_text), pattern }) else return
  expect_can_be_fitted(Site { ..site, pattern, is_precut: true }, text)
}
