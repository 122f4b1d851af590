// Works through a range on all cores, and passes on its findings in order, a job at a time.
//
// The cores keep working while a job's findings are written, but only a few jobs ahead. A job holds
// a limited number of cases, so a search needs little memory however many it finds.
import cores
import ./examiner { Examiner, Outcome }
import ./findings { Findings }
import ./near_misses { NearMisses }
import ./planner { Planner }
import ./span { Span }

// How far a search has got.
type Progress<S> {
  total: S,
  range: Span,
  // The first input whose findings haven't been passed on.
  next: Int,
  // How many inputs a job can take on where the last one was cut short.
  job_size: Int = Int.max_value(),
  // Where each of the findings that were passed on began and ended.
  passed_on: ProofOnly<List<(Int, Int)>> = proof_only([]),
}
  claim follow_one_another(@passed_on, @range.first, @next), @next <= @range.last + 1

// None is empty, each begins where the one before ended, and together they go from `first` to
// `end`.
spec fn follow_one_another(parts: [(Int, Int)], first: Int, end: Int) -> Bool {
  end == (if parts.is_empty() { first } else { parts[parts.size - 1].1 })
    and every i, part in parts {
      part.0 == (if i == 0 { first } else { parts[i - 1].1 }) and part.0 < part.1
    }
}

// The jobs that were planned ahead can't be used, since an earlier one had too many cases to
// finish, or found the last near miss that's wanted.
data Replan<S> { progress: Progress<S> }

// Once `wants_more` is false, near misses are no longer hunted for, though a few may still turn up.
// The rest of the range's exact answers, ties and inputs that are out of range are all passed on.
pub fn fold<N: NearMisses, S: Owned + Copy, E: Copy>(
  examiner: Examiner<N>,
  range: Span,
  take initial: S,
  wants_more: concurrent fn(S) -> Bool,
  add: concurrent fn(edit S, take Findings<N>) fails E,
) -> S fails E {
  var progress = Progress { total: initial, range, next: range.first }
  var planner = Planner.new(examiner.query, examiner.method, range)
  while progress.rest() is some(rest) {
    planner.go_back(rest, progress.job_size)
    if not wants_more(progress.total) { planner.stop_hunting() }
    is_hunting = planner.is_hunting
    (after, _) = cores.fold_stream(
      copy planner,
      Planner.next,
      :in_order,
      progress,
      job => examiner.examine(job),
      (edit so_far, take outcome) => {
        if not so_far.is_next(outcome.findings) { fail Replan { progress: so_far } }
        so_far.pass_on(outcome, add)
        if is_hunting and not wants_more(so_far.total) { fail Replan { progress: so_far } }
      },
    ) catch Replan(stopped) {
      progress = stopped.progress
      continue
    }

    progress = after
  }

  progress.finish()
}

fn Progress.rest(self) -> Span? {
  if @next <= @range.last { Span { ..@range, first: @next } } else { none }
}

fn Progress.is_next<S, N: NearMisses>(self, findings: Findings<N>) -> Bool {
  findings.first == @next and @next < findings.end <= @range.last + 1
}

fn Progress.pass_on<S, N: NearMisses, E>(
  edit self,
  take outcome: Outcome<N>,
  add: fn(edit S, take Findings<N>) fails E,
) {
  proved require @is_next(outcome.findings)

  (first, end) = (outcome.findings.first, outcome.findings.end)
  add(edit @total, take outcome.findings)
  @passed_on = proof_only(@passed_on + [(first, end)])
  @next = end
  if outcome.next_job_size is some(size) { @job_size = size }
}

fn Progress.finish(take self) -> S {
  // Every input in the range has been passed on once, in order, and none outside it.
  proved require follow_one_another(@passed_on, @range.first, @range.last + 1)

  take @total
}
