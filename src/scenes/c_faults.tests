// What the command does if the C module is wrong, or crashes.
import sim
import server/scenarios { CommandResult, run_command }
import ../legacy { Legacy, ShortDay }
import ../samples { minutes }
import ../spans { Span }
import ./tool { new_job_options, with_tool }

type Slip = loses_a_period | invents_a_period | starts_late | ends_late | splits_a_period

// The real C module, except that the builder slips on one roster.
shared type FaultyBuilder { slip: Slip, rosters_before: Int }

FaultyBuilder is Legacy {
  forward find_short_day

  fn build_periods(edit self, jobs: [Span]) -> List<Span> {
    periods = Legacy.build_periods(jobs)
    @rosters_before -= 1
    if @rosters_before != -1 { return periods }

    Span { start, end } = periods[0]
    in_place_of_first: List<Span> = match @slip {
      :loses_a_period => []
      :invents_a_period => [minutes(start - 9, start - 8), minutes(start, end)]
      :starts_late => [minutes(start + 1, end)]
      :ends_late => [minutes(start, end + 1)]
      :splits_a_period => [minutes(start, start + 1), minutes(start + 1, end)]
    }

    in_place_of_first + periods[1..]
  }
}

test "wrong periods for any roster give exit code 3, and no verdict on anyone" with scenarios {
  with Legacy = FaultyBuilder { slip: each(Slip.all), rosters_before: each(0..5) } {
    options = each("--all", new_job_options)
    with_tool(() => {
      expect run_command("jobs.csv {options}") == CommandResult {
        exit_code: 3,
        stderr: "pilot-rest: the C module's duty periods don't match the records\n",
      }
    })
  }
}

test "a short day that the records don't have gives exit code 3 and no verdict" with scenarios {
  Legacy.find_short_day.answer_next(ShortDay { midnight: -60, utc_offset: 60, rest: 0 })
  with_tool(() => {
    expect run_command("jobs.csv --all") == CommandResult {
      exit_code: 3,
      stderr: "pilot-rest: the C module's daily check doesn't match the records\n",
    }
  })
}

// If the C code crashes, or returns a period that's empty or runs backward, its call panics.
type CrashingBuilder {}

CrashingBuilder is Legacy {
  forward find_short_day

  fn build_periods(self, _jobs: [Span]) -> List<Span> { panic("the builder crashed") }
}

test "a builder that crashes gives exit code 3 and no verdict" with scenarios {
  sim.allow_panics(1)
  with Legacy = CrashingBuilder {} {
    with_tool(() => {
      outcome = run_command("jobs.csv {each("--all", new_job_options)}")
      expect (outcome.exit_code, outcome.stdout) == (3, "")
      expect outcome.stderr.contains("pilot-rest: couldn't finish")
    })
  }
}
