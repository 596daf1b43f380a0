// Reads the words and the numbers of one line. Words are separated by spaces and tabs.

pub type Scanner {
  pub readonly text: [u8],
  pub readonly at: Size = 0,
  pub readonly word_start: Size = 0,
}

pub type BadNumber = malformed | too_precise | out_of_range

pub fn Scanner.new(text: [u8]) -> Scanner { Scanner { text } }

// Returns none unless the whole word is a number whose thousandths are from 0 to the limit.
pub fn parse_thousandths(word: [u8], limit: Size) -> Int? {
  claim if result is some(count) { 0 <= count <= limit }

  var scanner = Scanner(word)
  count = scanner.thousandths(limit) catch _ { return none }
  if count >= 0 and scanner.at == word.size { count } else { none }
}

// Reads a decimal number exactly, and returns its thousandths. They may be up to the limit on
// either side of zero.
pub inline fn Scanner.thousandths(edit self, limit: Int) -> Int fails BadNumber {
  claim if succeeds { -limit <= result <= limit and @at > old @at }

  is_negative = @accept('-')
  var whole = @digit() else fail :malformed
  while @digit() is some(digit) {
    whole = 10 * whole + digit
    if whole > limit { fail :out_of_range }
  }

  var size = 1000 * whole
  if @accept('.') {
    size += 100 * (@digit() else fail :malformed)
    if @digit() is some(digit) { size += 10 * digit }
    if @digit() is some(digit) { size += digit }
    while @digit() is some(digit) {
      if digit != 0 { fail :too_precise }
    }
  }

  if size > limit { fail :out_of_range }
  if is_negative { -size } else { size }
}

inline fn Scanner.digit(edit self) -> Int? {
  byte = try @text.get(@at)
  if not byte.is_digit() { return none }
  @at += 1
  Int(byte - '0')
}

pub inline fn Scanner.accept(edit self, byte: u8) -> Bool {
  if @text.get(@at) != byte { return false }
  @at += 1
  true
}

// Moves to the next word, and returns false if there's none.
pub inline fn Scanner.start_word(edit self) -> Bool {
  while @at < @text.size and is_blank(@text[@at]) { @at += 1 }
  @word_start = @at
  @at < @text.size
}

// Moves to the end of the word that was started, and returns it.
pub inline fn Scanner.finish_word(edit self) -> [u8] {
  while not @is_at_word_end() { @at += 1 }
  @text[@word_start..@at]
}

pub inline fn Scanner.is_at_word_end(self) -> Bool { @at >= @text.size or is_blank(@text[@at]) }

inline fn is_blank(byte: u8) -> Bool { byte == ' ' or byte == '\t' }
