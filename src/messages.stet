// The program's own lines on standard error, each of which begins with its name.
import io
import system { unquoted_line }

pub const program_name = "hut"

pub fn warn(message: Str) { io.print_error("{program_name}: {message}") }

pub fn warn_of(lines: [Text]) {
  claim every line in lines { io.print_error("hut: {line}") called }

  for line in lines { warn(line) }
}

// Says why a command stopped, and returns its exit code. The message may name the operator's
// folder, so it's kept to one line.
pub fn stop(exit_code: u8, message: Str) -> u8 {
  io.report(exit_code, "{unquoted_line(program_name)}: {unquoted_line(message)}")
}
