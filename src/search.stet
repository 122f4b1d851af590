// Works through a range on all cores, and gives its cases in order, a batch at a time.
//
// What's left of the range is a queue of spans. Each round examines those at the front, and either
// finishes a span or cuts it in two. A finished span waits for those before it, and holds only a
// few cases, so a search needs little memory however many it finds.
import ./examiner { Examiner, Findings }
import ./span { Span }

const spans_per_round = 256

type Work = waiting(Span) | too_large(Span) | finished(Findings)

pub type Search { examiner: Examiner, queue: Deque<Work> }

pub fn Search.new(take examiner: Examiner, range: Span) -> Search {
  var queue = Deque<Work>()
  queue.push_back(:waiting(range))
  Search { examiner, queue }
}

// Returns the findings for the next part of the range, or none at its end.
pub fn Search.next(edit self) -> Findings? {
  while @queue.first() is some(:waiting(_)) { @run_round() }
  if @queue.is_empty() { return none }

  var all = Findings {}
  while @queue.first() is some(:finished(findings)) {
    all.add(findings)
    _ = @queue.pop_front()
  }

  all
}

fn Search.run_round(edit self) {
  var round = List<Work>()
  while round.size < spans_per_round and @queue.pop_front() is some(work) { round.push(work) }

  round.parallel_each((_, edit work) => {
    if work is :waiting(span) {
      work = if @examiner.examine(span) is some(findings) {
        :finished(findings)
      } else {
        :too_large(span)
      }
    }
  })

  while round.pop() is some(work) {
    if work is :too_large(span) {
      (lower, upper) = span.split()
      @queue.push_front(:waiting(upper))
      @queue.push_front(:waiting(lower))
    } else {
      @queue.push_front(work)
    }
  }
}
