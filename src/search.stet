// Works through a range on all cores, and gives its cases in order, a job at a time.
//
// Each round examines the jobs at the front of a queue, and either finishes a job or cuts it in
// two. A finished job waits for those before it, and holds only a few cases, so a search needs
// little memory however many it finds.
import ./cases { Query }
import ./examiner { Examiner, Findings, max_survivors }
import ./planner { Job, Method, Planner, cases_per_job }
import ./span { Span }

// A round ends at whichever of these it reaches first.
const jobs_per_round = 256
const cases_per_round = 16 * cases_per_job

type Work = waiting(Job) | too_large(Job) | finished(Findings)

pub type Search { planner: Planner, examiner: Examiner, queue: Deque<Work> }

pub fn Search.new(query: Query, method: Method, range: Span) -> Search {
  Search {
    planner: Planner.new(query, method, range),
    examiner: Examiner { query, method },
    queue: Deque(),
  }
}

// Returns the findings for the next part of the range, or none at its end.
pub fn Search.next(edit self) -> Findings? {
  while @queue.first() is not some(:finished(_)) {
    var round = @take_round()
    if round.is_empty() { return none }
    round.parallel_each((_, edit work) => {
      if work is :waiting(job) {
        work = if @examiner.examine(job) is some(found) {
          :finished(found)
        } else {
          :too_large(job)
        }
      }
    })

    while round.pop() is some(work) { @put_back(work) }
  }

  some(:finished(findings)) = @queue.pop_front() else panic("the loop ends at a finished job")
  findings
}

fn Search.take_round(edit self) -> List<Work> {
  var round = List<Work>(), cases = 0
  while round.size < jobs_per_round and cases < cases_per_round {
    work = @queue.pop_front() else Work.waiting(@planner.next() else break)
    cases += match work {
      :waiting(job) | :too_large(job) => job.expected_cases
      :finished(findings) => findings.evaluated
    }

    round.push(work)
  }

  round
}

fn Search.put_back(edit self, take work: Work) {
  :too_large(job) = work else return @queue.push_front(work)
  (lower, upper) = job.span.split()
  for span in [upper, lower] {
    @queue.push_front(:waiting(Job { span, task: job.task, expected_cases: max_survivors }))
  }
}
