// How a run ends when it can't do its job.
import io
import ./config { ParseError }
import ./display

// There's no message if standard error is a file that mustn't be written to.
pub data Failure { exit_code: u8, message: Text? }

pub const no_safe_place: u8 = 1
pub const bad_input: u8 = 2
pub const lost_output: u8 = 3

pub fn unreadable(error: io.Error) -> Failure {
  Failure { exit_code: bad_input, message: display.text(error.unquoted()) }
}

pub fn mistake_in(file_name: Str, mistake: ParseError) -> Failure {
  message = display.about_line(mistake.place, file_name, mistake.reason)
  Failure { exit_code: bad_input, message }
}

pub fn unsaved(file_name: Str, error: io.Error) -> Failure {
  message = "can't save {display.text(file_name)}: {error.reason}"
  Failure { exit_code: lost_output, message }
}
