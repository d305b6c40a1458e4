// Writes the log without waiting for its reader. The ordinary log stops every task while standard
// error is full, as it is on a paused terminal, and then no draft would come at the cutoff.
import exec
import net
import system

// It drops what standard error has no room for.
pub type UnblockedLog { stream: net.ConnId? }

pub fn UnblockedLog.new() -> UnblockedLog {
  :ok(stream) = Exec.standard_stream(:error) else return UnblockedLog { stream: none }
  UnblockedLog { stream }
}

pub UnblockedLog is Log {
  forward is_enabled

  fn line(self, line: LogLine) {
    // If the system can't open the stream again, the ordinary log is the only way to it.
    stream = @stream else return Log.line(line)
    _ = Net.write_some(stream, "{line}\n")
  }

  fn record(self, record: system.LogRecord) { @line(record.text()) }
}
