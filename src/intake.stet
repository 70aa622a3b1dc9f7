// Cuts the readings into lines as they arrive, so that the whole file is never held.
import io
import system
import ./readings { Logbook, TimingError }
import ./stations { Network }

// How many readings a line should make: one if it's below the header and isn't blank. The first
// line is number 1.
pub spec fn times_due(lines: [List<u8>], line: Int) -> Int {
  Int(2 <= line <= lines.size and not readings.is_blank(lines[line - 1]))
}

pub spec fn accounts_for(logbook: Logbook, lines: [List<u8>]) -> Bool {
  logbook.line_count == lines.size
    and every line: Int { logbook.times_noted(line) == times_due(lines, line) }
}

// A logbook of the lines that have ended, and the start of the next.
pub type Intake {
  logbook: Logbook,
  rest: List<u8> = [],
  lines: ProofOnly<List<List<u8>>> = proof_only([]),
  pub readonly taken: ProofOnly<List<u8>> = proof_only([]),
}
  claim @taken.parts('\n') == @lines + [@rest] and not @rest.has('\n')
  claim accounts_for(@logbook, @lines)

pub fn Intake.new(take network: Network, default_error: TimingError) -> Intake {
  claim result.taken.is_empty()

  Intake { logbook: Logbook(network, default_error) }
}

// A piece may begin and end anywhere, even inside a character.
pub fn Intake.add(edit self, piece: [u8]) {
  claim if succeeds { @taken == old @taken + piece }

  var at = 0
  while piece[at..].find('\n') is some(size) {
    @extend_line(piece[at..at + size])
    @end_line(had_lf: true)
    at += size + 1
  }

  @extend_line(piece[at..])
}

fn Intake.extend_line(edit self, text: [u8]) {
  proved require not text.has('\n')
  claim @taken == old @taken + text

  proof last_part_grows(@taken, text)
  @rest.extend(text)
  @taken = proof_only(@taken + text)
}

fn Intake.end_line(edit self, had_lf: Bool) {
  claim if succeeds {
    @taken == old @taken + ['\n'] and @lines == (old @taken).parts('\n')
  }

  @logbook.add_line(@rest, had_lf)
  @lines = proof_only(@lines + [@rest])
  @taken = proof_only(@taken + ['\n'])
  @rest.clear()
}

proof fn last_part_grows(bytes: [u8], text: [u8]) {
  require not text.has('\n')
  decreases bytes.size

  spec parts = bytes.parts('\n')
  claim (bytes + text).parts('\n') == parts[..parts.size - 1] + [parts[parts.size - 1] + text]

  if bytes.find('\n') is some(end) { last_part_grows(bytes[end + 1..], text) }
}

// The last line needs no ending.
pub fn Intake.finish(take self) -> Logbook {
  claim if succeeds { accounts_for(result, (old @taken).parts('\n')) }

  @end_line(had_lf: false)
  @logbook
}

pub fn read_all(
  edit input: io.Reader,
  take network: Network,
  default_error: TimingError,
) -> Logbook {
  proved require input.position() == 0 and input.end == system.no_limit
  claim never uses files except [files.read]

  // However the input is cut into pieces, each of its lines makes the readings that it should.
  claim every contents: List<u8> {
    if succeeds and io.holds(old input.name, contents) {
      accounts_for(result, contents.parts('\n'))
    }
  }

  var intake = Intake(network, default_error)
  while input.fill(1) > 0 {
    invariant every contents: List<u8> {
      if io.holds(old input.name, contents) {
        input.position() <= contents.size and intake.taken == contents[..input.position()]
      }
    }

    intake.add(input.buffered())
    input.skip(input.buffered().size)
  }

  intake.finish()
}
