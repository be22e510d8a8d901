// Gathers the problems and the overrides from the audits of several platforms.
import ./audit { Audit }
import ./conflict { Conflict }
import ./override { Override }
import ./press { Obstacle }

pub type Problem = conflict(Conflict) | unreachable(binding: Int, Obstacle)

// Lists each override once, however many platforms have it, in the order of the winners.
pub fn overrides(audits: [Audit]) -> List<Override> {
  claim every override: Override {
    result.has(override) == any audit in audits { audit.overrides.has(override) }
  }

  claim every i in 0..result.size {
    every j in 0..i { result[i] != result[j] }
  }

  var gathered = Set<Override>()
  for done, audit in audits {
    invariant every override: Override {
      gathered.has(override) == any earlier in audits[..done] { earlier.overrides.has(override) }
    }

    gathered.add_all(audit.overrides)
  }

  gathered.into_list().sorted_by(it => (it.winner, it.loser))
}

// Lists each problem once, however many platforms have it, in the keymap's order.
pub fn problems(audits: [Audit]) -> List<Problem> {
  claim every problem: Problem {
    result.has(problem) == any audit in audits { is_found_by(problem, audit) }
  }

  claim every i in 0..result.size {
    every j in 0..i { result[i] != result[j] }
  }

  var gathered = Set<Problem>()
  for done, audit in audits {
    invariant every problem: Problem {
      gathered.has(problem) == any earlier in audits[..done] { is_found_by(problem, earlier) }
    }

    add_problems(edit gathered, audit)
  }

  gathered.into_list().sorted_by(problem => match problem {
    :conflict(conflict) => (conflict.first, conflict.second)
    :unreachable(binding, _) => (binding, binding)
  })
}

fn add_problems(edit gathered: Set<Problem>, audit: Audit) {
  claim every problem: Problem {
    gathered.has(problem) == ((old gathered).has(problem) or is_found_by(problem, audit))
  }

  for conflict in audit.conflicts {
    invariant every problem: Problem {
      gathered.has(problem)
        == ((old gathered).has(problem)
          or (problem is :conflict(found) and audit.is_problem(found) and not _rest.has(found)))
    }

    if audit.is_problem(conflict) { gathered.add(:conflict(conflict)) }
  }

  for at, resolution in audit.resolutions {
    if resolution is :impossible(obstacle) { gathered.add(:unreachable(at, obstacle)) }
  }
}

spec fn is_found_by(problem: Problem, audit: Audit) -> Bool {
  match problem {
    :conflict(conflict) => audit.conflicts.has(conflict)
      and not audit.overrides.has(Override { winner: conflict.first, loser: conflict.second })
      and not audit.overrides.has(Override { winner: conflict.second, loser: conflict.first })
    :unreachable(binding, obstacle) =>
      0 <= binding < audit.resolutions.size and audit.resolutions[binding] == :impossible(obstacle)
  }
}
