// The wrapper and the session take turns, in rounds.
import exec { TerminalModes }

// What has happened since the last round. The modes are read last, so they're the newest.
pub data Round {
  now: Duration,  // since the session began
  printed: List<u8> = [],
  typed: List<u8> = [],
  modes: TerminalModes,
}
