// What the scenes share. A scene runs the real main, and the real C code, on a simulated machine.
import server/scenarios { CommandResult }
import ../main

pub const sample: Str = embed "../../test/jobs.csv"
pub const sample_report: Str = embed "../../test/jobs.out"
pub const header = "pilot,start,end,journey_home\n"
pub const new_job_options = "--job-at 2027-01-05T08:00+01:00 --job-minutes 240 --job-home 45"
pub const no_records = "line 1: there are no records after the header"
pub const from_too_late = "--from is more than 24 hours after the last time that anyone gets home"

pub fn with_tool(scene: fn()) {
  scenarios.run(main.main, autostart: false, files: [("jobs.csv", sample)], scene)
}

pub fn refused(message: Str) -> CommandResult {
  CommandResult { exit_code: 2, stderr: "pilot-rest: {message}\n" }
}

// Two jobs that make sixteen hours on end, with these cells for their pilots.
pub fn sixteen_hours(first: Str, second: Str) -> Text {
  header
    + "{first},2027-01-04T00:00Z,2027-01-04T08:00Z,0\n"
    + "{second},2027-01-04T08:00Z,2027-01-04T16:00Z,0\n"
}
