// Runs a script's check on the seeds that its arguments give, as the first and their number.

import ./memory

fn numbers() -> List<Int> {
  Env.args().map(word => word.to_int() else panic("an argument isn't a number"))
}

// If a script has a usual number of seeds, the arguments may be left out.
pub fn given_seeds(usual_count: Int? = none) -> List<Int> {
  given = numbers()
  count = (given.get(1) else usual_count) else panic("give the first seed, and the number of seeds")
  List.filled_by(count, at => (given.first() else 0) + at)
}

pub fn check_each_seed<E>(check: fn(Int) fails E) fails E {
  for seed in given_seeds() {
    Console.print("seed {seed}")
    check(seed)
  }
}

// This is for a check that reports a product's memory. Each seed gets a process of its own, which
// has that seed as its only argument.
pub fn measure_each_seed<E>(check: fn(Int) fails E) {
  if numbers() is [seed] { return check(seed) }
  check_each_seed(seed => memory.check_in_new_process(4, ["{seed}"]))
}
