// The list that a search makes, whether it's to be printed or to have results judged against it.
//
// Near misses are handed on as they're found, since there may be trillions. Exact answers and ties
// are few, and are kept for the end.
import ./cases { Case, Query }
import ./examiner { Examiner }
import ./findings { Findings }
import ./near_misses { NearMisses }
import ./planner { Method }
import ./quota { Limit, Quota }
import ./search
import ./span { Span }

// A search, as the tester asked for it.
pub data Search { query: Query, range: Span, method: Method, limit: Limit? }

// How far a limited search hunts. It takes one near miss past the limit to know that there were
// more.
pub type Hunt = to_limit | past_limit

// This is kept small. It passes from core to core with each job, and some searches have very many.
pub type CaseList {
  pub readonly quota: Quota,
  pub readonly exact_answers: List<Case> = [],
  pub readonly ties: List<Case> = [],
  pub readonly evaluated: Int = 0,
  pub readonly out_of_range: i128 = 0,
}

// The cases that one job adds to the list. It has no near miss that's beyond the limit.
pub type Part<N: NearMisses> {
  pub readonly near_misses: N,
  pub readonly exact_answers: List<Case>,
  pub readonly ties: List<Case>,
}

// Gives `hand_on` each part of the list in order, with a state of the caller's. Returns the
// finished list, and that state.
pub fn Search.run<N: NearMisses, S: Owned + Copy, E: Copy>(
  self,
  hunt: Hunt,
  take initial: S,
  hand_on: concurrent fn(edit S, Part<N>) fails E,
) -> (CaseList, S) fails E {
  search.fold(
    Examiner<N> { query: @query, method: @method },
    @range,
    (CaseList { quota: Quota.new(@limit) }, initial),
    ((list, _)) => list.wants_more(hunt),
    (edit so_far, take findings) => hand_on(edit so_far.1, so_far.0.add(findings)),
  )
}

fn CaseList.wants_more(self, hunt: Hunt) -> Bool {
  claim result
    == not (@quota.limit is some(limit) and @quota.found.size >= limit + Int(hunt is :past_limit))

  match hunt {
    :to_limit => @quota.has_room()
    :past_limit => not @quota.has_left_out()
  }
}

fn CaseList.add<N: NearMisses>(edit self, take findings: Findings<N>) -> Part<N> {
  spec found = (old findings).near_misses.inputs()
  claim @quota.found == old @quota.found + found
  claim result.near_misses.inputs() == (old @quota).share_of(found),
    @quota.listed == old @quota.listed + result.near_misses.inputs()

  // The limit never costs an exact answer or a tie.
  claim @exact_answers == old @exact_answers + (old findings).exact_answers,
    @ties == old @ties + (old findings).ties
  claim result.exact_answers == (old findings).exact_answers, result.ties == (old findings).ties

  @exact_answers.extend(findings.exact_answers)
  @ties.extend(findings.ties)
  @evaluated += findings.evaluated
  @out_of_range += findings.out_of_range
  var near_misses = take findings.near_misses
  near_misses.keep_first(@quota.admit(near_misses))
  Part { near_misses, exact_answers: take findings.exact_answers, ties: take findings.ties }
}
