// How a command ends when it doesn't succeed.

pub table Exit | code: u8 {
  bad_input    | 1
  cannot_start | 2
  output_lost  | 3
  trip_fails   | 4
  reader_gone  | 141
}

pub data Failure { exit: Exit, message: Text }
