import io

// The ways that the command can fail. Each one holds the message for the user.
pub type Failure = no_position(LogLine) | cannot_start(LogLine) | not_delivered(LogLine)

// Returns the exit code.
pub fn report_failure(failure: Failure) -> u8 {
  match failure {
    :no_position(message) => io.report(1, "advisory: {message}")
    :cannot_start(message) => io.report(2, "advisory: {message}")
    :not_delivered(message) => io.report(3, "advisory: {message}")
  }
}
