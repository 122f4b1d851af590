// What has been made of a file's results so far. Nothing is printed until all of it has been read.
import parallel
import ./judge { Judge, Mistake }
import ./results { Entry }

pub type Verdict {
  pub readonly judge: Judge,
  pub readonly result_count: Int = 0,
  pub readonly mistakes: List<Mistake> = [],
}

pub fn Verdict.new(judge: Judge) -> Verdict { Verdict { judge } }

// Judges more results, on all cores.
pub fn Verdict.add(edit self, entries: [Entry]) {
  checks = parallel.map(entries, entry => @judge.check(entry))
  @mistakes.append(checks.filter_map(mistake => mistake))
  @result_count += entries.size
}

pub fn Verdict.passes(self) -> Bool { @mistakes.is_empty() }

pub fn Verdict.summary(self) -> Text { "results {@result_count}, wrong {@mistakes.size}" }
