// The ways that a run can stop short, and their exit codes.
import cli
import io

// Why a run stopped, as lines for the user.
pub data Failure { kind: FailureKind, lines: List<Text> }

pub table FailureKind | exit_code: u8 {
  bad_input           | 1
  bad_argument        | 2
  write_failed        | 3
}

pub fn Failure.of(kind: FailureKind, line: Str) -> Failure { Failure { kind, lines: [line] } }

pub fn Failure.unsaved(file: cli.File, error: io.Error) -> Failure {
  Failure.of(:write_failed, "couldn't save {file}: {error.reason}")
}
