// The association's C module, which is in legacy/. legacy.c answers this port by calling it.
import ./spans { Span }

pub port Legacy {
  // Merges the jobs that overlap or touch into duty periods, in order of time.
  build_periods(jobs: [Span]) readonly -> List<Span>
}
