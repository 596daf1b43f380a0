// The rules for line endings, comments and a byte order mark, which surveys and trips share.
import ./scanner { Scanner }

pub table Problem | message: Str {
  lone_cr         | "a line has to end with LF or CR LF, not a lone CR"
  cut_short       | "this line has no line ending, so the input may have been cut short"
}

pub data BadEnding { line: Int, column: Int, problem: Problem }

BadEnding is Shown {
  fn text(self) -> Text { "line {@line}, column {@column}: {@problem.message}" }
}

const byte_order_mark: [u8] = [0xef, 0xbb, 0xbf]

// Gives `handle` the whole lines of a batch of input. If the batch stops partway through a line,
// that's only refused afterward, so that a mistake in an earlier line is the one that's reported.
pub fn with_whole_lines<E>(batch: [u8], lines_before: Int, handle: fn([[u8]]) fails E)
    fails BadEnding | E {
  text = if lines_before == 0 { batch.strip_prefix(byte_order_mark) else batch } else { batch }
  ended = if text.find_last('\n') is some(line_end) { line_end + 1 } else { 0 }
  whole = text[..ended].lines()
  handle(whole)
  refuse_unended(text[ended..], lines_before + whole.size + 1)
}

// Gives `handle` the number and the words of each line of the input that has any.
pub fn each_line<E>(input: [u8], handle: fn(Int, [[u8]]) fails E) fails BadEnding | E {
  with_whole_lines(input, 0, whole => {
    for i, line in whole {
      var scanner = scan(line, i + 1), words = List<[u8]>()
      while scanner.start_word() { words.push(scanner.finish_word()) }
      if not words.is_empty() { handle(i + 1, words) }
    }
  })
}

// Returns a scanner for the part of the line that's before any comment.
pub fn scan(line: [u8], number: Int) -> Scanner fails BadEnding {
  refuse_lone_cr(line, number)
  Scanner(line[..line.find_or_end('#')])
}

// What's left of a line may read as a different road, or have a mistake that the cut made.
fn refuse_unended(rest: [u8], number: Int) fails BadEnding {
  if not rest.is_empty() {
    refuse_lone_cr(rest, number)
    fail BadEnding { line: number, column: rest.size + 1, problem: :cut_short }
  }
}

// An editor would start a new line there, so a comment mustn't run on over the roads after it.
fn refuse_lone_cr(line: [u8], number: Int) fails BadEnding {
  if line.find('\r') is some(at) {
    fail BadEnding { line: number, column: at + 1, problem: :lone_cr }
  }
}
