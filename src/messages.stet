// The lines that the command writes to standard error. Each begins with its name.
import io
import system { unquoted_line }

pub const program = "locate"

const prefix: Text = "{program}: "

pub fn prefixed(message: Str) -> Text { "{prefix}{message}" }

// A remark changes no exit code, even if it's lost.
pub fn remark(message: Str) { io.print_error(prefixed(message)) }

// Says why the run is ending, on one line whatever the message holds, and returns the exit code.
pub fn report_error(exit_code: u8, message: Str) -> u8 {
  io.report(exit_code, "{unquoted_line(prefix)}{unquoted_line(message)}")
}
