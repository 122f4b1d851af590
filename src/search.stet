// Works through a range on all cores, and passes on its findings in order, a job at a time.
//
// The cores keep working while a job's findings are written, but only a few jobs ahead. A job holds
// a limited number of cases, so a search needs little memory however many it finds.
import cores
import ./cases { Query }
import ./examiner { Examiner }
import ./findings { Findings }
import ./planner { Method, Planner }
import ./span { Span }

// A job had too many cases to finish, so the jobs that were planned after it can't be used.
data CutShort<S> { total: S, rest: Span, job_size: Int }

pub fn fold<S: Owned + Copy, E: Copy>(
  query: Query,
  method: Method,
  range: Span,
  take initial: S,
  add: concurrent fn(edit S, Findings) fails E,
) -> S fails E {
  examiner = Examiner { query, method }
  var total = initial, planner = Planner.new(query, method, range)
  loop {
    (finished, _) = cores.fold_stream(
      copy planner,
      Planner.next,
      :in_order,
      total,
      job => examiner.examine(job),
      (edit sum, take outcome) => {
        add(edit sum, outcome.findings)
        if outcome.next_job_size is some(job_size) {
          fail CutShort {
            total: sum,
            rest: Span { ..range, first: outcome.findings.end },
            job_size,
          }
        }
      },
    ) catch CutShort(cut) {
      total = cut.total
      planner.go_back(cut.rest, cut.job_size)
      continue
    }

    return finished
  }
}
