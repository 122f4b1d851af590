// Writes the lines for near misses straight into bytes, since a long list has millions.
//
// Neighboring floats differ only in their last digits. So a line is copied from an earlier one, and
// just those digits are worked out.
import ./cases { Boundary, NearMiss }
import ./formats { Format, Ordinal }
import ./near_misses { NearMisses }

// A line has "near ", four floats that each take up to 25 bytes with their spaces, and an ending.
const floats_room = 112
const ending_room = 16
const line_room = floats_room + ending_room

// This is for guessing how long lines will be. Their four floats have a digit for every four bits
// after the point, which adds one byte for each such bit.
const line_without_digits = "near 0x1.p+0 0x1.p+0 0x1.p+0 0x1.p+0 12 midpoint\n"

// A line's last two columns, padded so that they're quick to copy.
data Ending { bytes: [u8; ending_room], size: Int where 0 <= it <= ending_room }

fn Ending.of(extra_bits: Int, boundary: Boundary) -> Ending {
  text = "{extra_bits} {boundary.name}\n"
  var bytes = [u8(0); ending_room]
  bytes[..text.size].copy_from(text.bytes)
  Ending { bytes, size: text.size }
}

const common_endings: List<Ending> = List.filled_by(128, i => Ending.of(i / 2, Boundary.all[i % 2]))

// Where a float's last digits are, and the eight bytes from there on, with zeros for those digits.
data Digits { at: Int where 0 <= it <= floats_room - 8 = 0, around: u64 = 0 }

// The start of the lines whose floats share all but their last bits with those of an earlier one.
data Template {
  // What the inputs share, and what the answers do.
  keys: (Int, Int),
  bytes: [u8; floats_room] = [0; floats_room],
  size: Int where 0 <= it <= floats_room = 0,
  digits: [Digits; 4] = [Digits {}; 4],
}

// No float has this key.
const no_key = Int.min_value()

// The lines are the first `size` bytes of the buffer, and the rest is room for more.
pub type Lines {
  format: Format,
  // How many of a float's bits are in its last digits, and which of eight bytes those take.
  last_bits: Int where 1 <= it <= 32,
  digit_mask: u64,
  template: Template = Template { keys: (no_key, no_key) },
  buffer: List<u8> = [],
  size: Size = 0,
  line_count: Int = 0,
  // The inputs that have been added. Keeping them beside the lines would slow a long list down.
  added: ProofOnly<List<Int>> = proof_only([]),
}
  claim @line_count == @added.size

pub Lines is NearMisses {
  spec fn inputs(self) -> [Int] { @added }

  fn empty(format: Format) -> Lines {
    last_bits = min(format.precision - 1, 32)
    Lines { format, last_bits, digit_mask: u64.max_value() >> (64 - 8 * last_bits.ceil_div(4)) }
  }

  fn count(self) -> Int { @line_count }

  fn make_room(edit self, count: Size) {
    usual_size = line_without_digits.size + @format.precision - 1
    if count > 0 { @buffer.grow_to(@size + count * usual_size + line_room, 0) }
  }

  inline fn add(edit self, miss: NearMiss) {
    @added = proof_only(@added + [miss.input])
    @line_count += 1
    @write(miss)
  }

  fn append(edit self, later: Lines) {
    @added = proof_only(@added + later.added)
    @buffer.truncate(@size)
    @buffer.extend(later.bytes())
    @size = @buffer.size
    @line_count += later.line_count
  }

  fn keep_first(edit self, count: Size) {
    if count == @line_count { return }
    var end = 0
    for _ in 0..count { end += @buffer[end..@size].find_or_end('\n') + 1 }
    (@size, @line_count, @added) = (end, count, proof_only(@added[..count]))
  }
}

pub fn Lines.bytes(self) -> [u8] { @buffer[..@size] }

inline fn Lines.write(edit self, miss: NearMiss) {
  if @buffer.size - @size < line_room { @make_room(1 + @line_count / 2) }
  (down, up) = (miss.down, miss.down + 1)
  is_like_last = (@key(miss.input) == @template.keys.0)
    & (@key(down) == @template.keys.1)
    & (@key(up) == @template.keys.1)
  if not is_like_last { return @write_afresh(miss) }

  (down_digits, up_digits) = (@last_digits(down), @last_digits(up))

  // Which way an answer rounds is too hard to predict for a branch. This is all ones or all zeros.
  if_up = u64.wrap(-Int(miss.rounds_up))
  nearest_digits = (up_digits & if_up) | (down_digits & ~if_up)
  columns = [@last_digits(miss.input), nearest_digits, down_digits, up_digits]
  edit line = @buffer[@size..@size + line_room]
  line[..floats_room].copy_from(@template.bytes)
  for i in 0..4 {
    line.store_le64(@template.digits[i].at, @template.digits[i].around | columns[i])
  }

  @finish_line(miss)
}

// Two floats have the same key if they differ only in their last digits. It's the bits above those,
// all flipped for a negative float, since `float >> 63` is then all ones.
inline fn Lines.key(self, float: Ordinal) -> Int { (float.abs() >> @last_bits) ^ (float >> 63) }

// Spells out each float, and keeps the result as the template. It's `simd` so that it isn't
// inlined, which would take registers from the usual case, and slow a long list down.
simd fn Lines.write_afresh(edit self, miss: NearMiss) {
  floats = [miss.input, miss.down + Int(miss.rounds_up), miss.down, miss.down + 1]
  var text = "near ", template = Template { keys: (@key(miss.input), @key(miss.down)) }
  for i, float in floats {
    first_digits = (@format.precision - 1 - @last_bits) / 4
    template.digits[i].at = text.size + Int(float < 0) + "0x1.".size + first_digits
    text.add("{@format.hex(float)} ")
  }

  template.bytes[..text.size].copy_from(text.bytes)
  template.size = text.size
  for edit digits in template.digits {
    digits.around = template.bytes.load_le64(digits.at) & ~@digit_mask
  }

  // A subnormal's digits are shifted, and zero and infinity have none.
  are_normal = floats.all(float => @format.binade_size() <= float.abs() < @format.infinity())
  if not are_normal or @key(miss.down + 1) != template.keys.1 { template.keys = (no_key, no_key) }
  @template = template
  @buffer[@size..@size + floats_room].copy_from(template.bytes)
  @finish_line(miss)
}

inline fn Lines.finish_line(edit self, miss: NearMiss) {
  ending = if 0 <= miss.extra_bits < 64 {
    common_endings[2 * miss.extra_bits + Int(miss.boundary)]
  } else {
    Ending.of(miss.extra_bits, miss.boundary)
  }

  at = @size + @template.size
  @buffer[at..at + ending_room].copy_from(ending.bytes)
  @size = at + ending.size
}

// Multiplying a byte by this puts it in each of a word's eight bytes.
const in_each_byte: u64 = 0x0101_0101_0101_0101

// Returns up to eight hexadecimal digits as text, with the first in the lowest byte.
inline fn Lines.last_digits(self, float: Ordinal) -> u64 {
  // The first digit goes to the top of 32 bits, and the bits above it are dropped.
  bits = u64(u32.wrap(float.abs() <<% (32 - @last_bits)))

  // Each step cuts the pieces in two and moves them apart, until each digit has a byte of its own.
  halves = (bits | (bits << 16)) & 0x0000_ffff_0000_ffff
  bytes = (halves | (halves <<% 8)) & 0x00ff_00ff_00ff_00ff
  digits = ((bytes | (bytes <<% 4)) & 0x0f0f_0f0f_0f0f_0f0f).swap_bytes()

  // Adding 6 carries out of a digit's four bits just when it's 10 or more, and so is a letter.
  is_letter = ((digits + 6 * in_each_byte) >> 4) & in_each_byte
  (digits + u64('0') * in_each_byte + is_letter * u64('a' - '9' - 1)) & @digit_mask
}
