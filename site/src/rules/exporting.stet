// The weights that leave the page, and what's said of them. They're worked out once, here, so that
// the file, its name, the note and the dialog can't disagree.
import ./fit
import ./misses { Furthest, is_furthest, is_rounded_up }
import ./raking { Run }
import ./rounding { People, Refusal, Total, is_nearest, suits }
import ./sums
import ./tolerance { are_on_target, meets_targets }
import ./weights { Weight }

// The weight of each group, as it's exported.
pub type FileWeights = millionths(List<Weight>) | people(Total, List<People>)

// Shares and the effective sample size don't depend on the unit, so weights in people are judged as
// that many millionths.
pub fn FileWeights.judged(self) -> List<Weight> {
  // The claims below judge these too, so they have to be the very numbers in the file.
  claim match self {
    :millionths(by_group) => result == by_group
    :people(_, by_group) => result.size == by_group.size
      and every g, people in by_group { result[g] == people }
  }

  match self {
    :millionths(by_group) => by_group
    :people(_, by_group) => by_group.map(people => Weight(people))
  }
}

// Rounding can take a share out of tolerance, so a run that converged is judged again.
pub type FileVerdict = converged | missed_by_rounding(Furthest) | not_converged

// The run is borrowed, since a long one is far too large to copy at each key of the total.
pub type Export {
  pub readonly run: read Run,
  pub readonly weights: FileWeights,
  pub readonly effective_size: F64,
  pub readonly verdict: FileVerdict,
}
  claim are_final(@weights, @run)
  claim identical(@effective_size, fit.effective_size(@run.sample, @weights.judged()))
  claim is_verdict_on(@verdict, @run, @weights.judged())

// They're the run's last weights, or else those in people, for a total that suits the run.
spec fn are_final(weights: FileWeights, run: Run) -> Bool {
  match weights {
    :millionths(by_group) => by_group == run.final_weights()
    :people(total, by_group) => suits(run, total)
      and by_group.size == run.sample.groups.size
      and every g, whole in by_group {
        whole >= 1 and is_nearest(whole, run.final_weights()[g], total, run.sample.size())
      }
  }
}

spec fn is_verdict_on(verdict: FileVerdict, run: Run, by_group: [Weight]) -> Bool {
  require by_group.size == run.sample.groups.size

  is_on_target = meets_targets(run.sample, by_group, run.tolerance)
  match verdict {
    :converged => run.ends_on_target() and is_on_target
    :missed_by_rounding(worst) => run.ends_on_target()
      and not is_on_target
      and is_furthest(run.sample, by_group, worst.t, worst.c)
      and is_rounded_up(run.sample, by_group, worst)
    :not_converged => not run.ends_on_target()
  }
}

// The weights are in people if a population total is typed.
pub fn Export.new(run: Run, typed_total: Str) -> Export fails Refusal {
  claim succeeds == (rounding.read_total(typed_total, run) returns _)
  claim if succeeds { identical(result.run, run) }
  claim if succeeds and rounding.read_total(typed_total, run) returns typed {
    match result.weights {
      :millionths(_) => typed is none and (result.verdict == :converged) == run.ends_on_target()
      :people(total, _) => typed == total
    }
  }

  weights: FileWeights = match rounding.read_total(typed_total, run) {
    none => :millionths(run.final_weights())
    some(total) => :people(total, rounding.all_in_people(run, total))
  }

  judged = weights.judged()
  Export {
    run,
    weights,
    effective_size: fit.effective_size(run.sample, judged),
    verdict: judge(run, judged),
  }
}

fn judge(run: Run, by_group: [Weight]) -> FileVerdict {
  require by_group.size == run.sample.groups.size
  claim is_verdict_on(result, run, by_group)

  if not run.is_converged_at(run.last_step()) { return :not_converged }
  if are_on_target(run.sample, by_group, run.tolerance) { return :converged }
  :missed_by_rounding(misses.furthest_off(run.sample, by_group))
}

pub fn Export.sum(self) -> Int { sums.total(@run.sample, @weights.judged()) }

// What the file and the note mean by converged.
pub spec fn Export.is_converged(self) -> Bool {
  @run.ends_on_target() and meets_targets(@run.sample, @weights.judged(), @run.tolerance)
}
