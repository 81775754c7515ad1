// Short ways for tests to make jobs and plan them. The roll is 400 cm wide, with 5 cm of trim.
import ../job { Area, AreaKind, Job }
import ../job_file
import ../plan { Plan }
import ../planner { make_plan }
import ../rect { Rect }
import ../region { Region }
import ../report
import ../seam_list
import ./fitter { Site }

pub fn areas_of(kind: AreaKind, rects: [Rect]) -> List<Area> {
  rects.map(rect => Area { kind, name: "area", rect })
}

pub fn job_on(floor: [Rect], areas: [Area] = []) -> Job {
  Job { floor: Region(floor), areas, roll_width: 400, trim: 5, pile: none }
}

pub fn job_from(lines: [Str]) -> Job { job_file.parse("roll 400\ntrim 5\n" + lines.join("\n")) }

pub fn plan_for(lines: [Str]) -> Plan { make_plan(job_from(lines)) }

// The text is a whole job, with its own roll and trim.
pub fn report_for(text: Str) -> Text {
  job = job_file.parse(text)
  report.write(job, make_plan(job))
}

pub fn report_or_refusal(job: Job) -> Text? {
  plan = make_plan(job) catch _ { return none }
  report.write(job, plan)
}

// Returns the seams that run across the pile.
pub fn cross_seams(plan: Plan) -> List<Rect> {
  lines = seam_list.seams_for(plan.pieces).map(seam => seam.line)
  lines.filter(line => (line.height() == 0) == (plan.pile is :up | :down))
}

pub fn site_of(job: Job) -> Site {
  Site {
    floor: job.floor.rects,
    areas: job.areas.map(area => area.rect),
    roll_width: job.roll_width,
    trim: job.trim,
    pattern: job.pattern,
  }
}
