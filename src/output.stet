// Prints a command's rows and its summary, and fails if any of either is lost.
import io
import unix { Stderr }
import ./failure { Exit, Failure }

// Prints what `write` gives to standard output. If the reader has gone, the runtime exits with 141.
pub fn print_rows(write: fn(fn([u8]) fails io.Error) fails io.Error) fails Failure {
  io.with_stdout(write) catch e { fail Failure { exit: :output_lost, message: "{e}" } }
}

// Prints to standard error. If that's lost, the command ends as it does for lost rows.
pub fn print_summary(text: Text) fails Failure {
  claim if succeeds {
    last Stderr.write(bytes) returned :done and bytes == "{text}\n".bytes
  }

  if Stderr.write("{text}\n") is :failed(reason) {
    exit: Exit = if reason is :closed { :reader_gone } else { :output_lost }
    fail Failure { exit, message: "standard error: {reason}" }
  }
}
