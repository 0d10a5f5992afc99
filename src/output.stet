// How a command prints. There are three ways to standard output, and the choice shows if that can't
// be written:
// - `report` is for what a command has done or found, in our own words. It can't fail, so a shrink
//   or a repack still runs to its end. `finish` then says that the output was lost.
// - `print_data` is for an answer that has the user's values or names, which may be any bytes. It
//   fails at once.
// - `spool.printing` is for rows that have to be printed while the store is held, as a scan's are.
//   The other two may block for as long as nobody takes the output, so no transaction may use them.
import io
import system { Stdout }
import unix { Stderr }

pub fn report(line: Str) { Console.print(line) }

pub fn print_data(line: [u8]) {
  io.with_stdout(add => {
    add(line)
    add("\n")
  })
}

// The command succeeds even if this can't be written.
pub fn warn(message: [u8]) { _ = Stderr.write(concat(["ebb: ", message, "\n"])) }

// Prints why the command failed, and returns its exit code.
pub fn complain(message: Str) -> u8 { io.report(1, "ebb: {system.unquoted_line(message)}") }

// Returns the exit code of a command that has succeeded so far. If lost output were left for the
// runtime to find, it would exit with the code of a panic.
pub fn finish() -> u8 {
  if Stdout.flush() is :failed(reason) {
    return complain(io.error("standard output", reason).unquoted())
  }

  0
}
