// Runs a script again in a new process, which has its own memory and its own number of cores.

import exec
import unix { Process }

// Returns what the script printed when it was given these arguments. It fails if the script does.
pub fn on_cores(count: Int, arguments: [Str], variables: [exec.Variable] = []) -> Text {
  :ok(path) = Process.program_path() else panic("can't find the script")
  var start = exec.Start { env: [exec.Variable { name: "STET_CORES", value: "{count}" }] }
  start.env.extend(variables)
  exec.output(exec.any_program(path, arguments.map(word => "{word}")), start)
}
