// What has been made of a file's results so far. Nothing is printed until all of it has been read.
import parallel
import ./coverage { Coverage }
import ./exit { Exit }
import ./judge { Judge, Mistake }
import ./results { Entry }

pub type Verdict {
  pub readonly judge: Judge,
  pub readonly result_count: Int = 0,
  pub readonly mistakes: List<Mistake> = [],
  // Only a search needs the inputs. Without one, a right result takes no memory.
  keeps_inputs: Bool,
  inputs: Set<Int> = Set(),
  // Every result that has been judged.
  pub readonly entries: ProofOnly<List<Entry>> = proof_only([]),
}
  claim @mistakes == @entries.filter_map(entry => @judge.check(entry))
  claim @result_count == @entries.size
  claim if @keeps_inputs {
    every input: Int {
      @inputs.has(input) == @entries.any(entry => entry.input == input)
    }
  }

pub spec fn Verdict.has_result(self, input: Int) -> Bool {
  @entries.any(entry => entry.input == input)
}

pub fn Verdict.new(judge: Judge, keeps_inputs: Bool) -> Verdict { Verdict { judge, keeps_inputs } }

// Judges more results, on all cores.
pub fn Verdict.add(edit self, entries: [Entry]) {
  claim @entries == old @entries + entries

  checks = parallel.map(entries, entry => @judge.check(entry))
  found = checks.filter_map(mistake => mistake)
  prove found == entries.filter_map(entry => @judge.check(entry))
  @mistakes.append(found)
  @result_count += entries.size
  @entries = proof_only(@entries + entries)
  if @keeps_inputs {
    for entry in entries { @inputs.add(entry.input) }
  }
}

// Returns those that have no result, in the same order.
pub fn Verdict.lacking(self, listed: [Int]) -> List<Int> {
  require @keeps_inputs
  claim result == listed.filter(input => not @has_result(input))

  listed.filter(input => not @inputs.has(input))
}

// The coverage is none if there was no search.
pub fn Verdict.exit(self, coverage: Coverage?) -> Exit {
  claim (result.code == 0)
    == ((if coverage is some(search) { search.listed >= 1 and search.missing == 0 })
      and every entry in @entries { @judge.check(entry) is none })

  // No log passes a search without a result for something that it lists.
  claim if result.code == 0 and coverage is some(search) { search.listed - search.missing >= 1 }

  if coverage is some(search) {
    if search.listed == 0 { return :nothing_listed }
    if search.missing > 0 { return :log_failed }
  }

  if @mistakes.is_empty() { :success } else { :log_failed }
}

pub fn Verdict.summary(self, coverage: Coverage?) -> Text {
  counts = "results {@result_count}, wrong {@mistakes.size}"
  Coverage { listed, missing } = coverage else return counts
  "{counts}, missing {missing}, listed {listed}"
}
