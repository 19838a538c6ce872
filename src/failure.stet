// Why the command stopped without a result.

pub table Kind     | exit_code: u8 {
  bad_csv          | 1
  unreadable_input | 2
  refused_output   | 2
  write_failed     | 3
}

pub data Failure { kind: Kind, message: Text }

pub fn Failure.new(kind: Kind, message: Str) -> Failure { Failure { kind, message } }
