// The linear equations that stand for a pattern's lines near one cell.

must only panic explicitly

import ./least_squares { Problem, Unknowns }
import ./pattern { Equation }

// Some lines' equations, and the least-squares problem that they make.
pub data Linearized { equations: List<Equation>, problem: Problem }

pub fn Linearized.of(take equations: List<Equation>, unknowns: Unknowns) -> Linearized {
  problem = problem_of(equations, unknowns)
  Linearized { equations, problem }
}

pub fn problem_of(equations: [Equation], unknowns: Unknowns) -> Problem {
  var problem = Problem.new(unknowns)
  for equation in equations { problem.add(equation.slopes, equation.residual) }
  problem
}
