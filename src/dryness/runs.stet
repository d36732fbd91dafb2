// Finds the runs in a list of flags.
part of dryness

// Neighboring positions in a list, including both of these.
data Run { first: Int, last: Int }

spec fn Run.is_whole(self, flags: [Bool]) -> Bool {
  0 <= @first <= @last < flags.size
    and (every at, flag in flags {
      if @first <= at <= @last { flag }
    })
    and (@first == 0 or not flags[@first - 1])
    and (@last == flags.size - 1 or not flags[@last + 1])
}

spec fn is_in_a_run(runs: [Run], at: Int) -> Bool {
  any run in runs { run.first <= at <= run.last }
}

spec fn are_apart(runs: [Run]) -> Bool {
  every later in 0..runs.size {
    every at in 0..later { runs[at].last < runs[later].first }
  }
}

// Returns the runs of true flags, each as long as it can be.
fn runs_of(flags: [Bool]) -> List<Run> {
  claim are_apart(result)
  claim every run in result { run.is_whole(flags) }
  claim every at, flag in flags {
    if flag { is_in_a_run(result, at) }
  }

  var runs = List<Run>(), first = 0
  for at, flag in flags {
    invariant 0 <= first <= at and (first == 0 or not flags[first - 1])
    invariant every done in first..at { flags[done] }

    invariant every done in 0..at {
      if flags[done] and (done < first or at == flags.size or not flags[at]) {
        is_in_a_run(runs, done)
      }
    }

    if not flag {
      first = at + 1
    } else if at + 1 == flags.size or not flags[at + 1] {
      runs.push(Run { first, last: at })
    }
  }

  runs
}
