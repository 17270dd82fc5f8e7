// How an object lies in memory, which is a row of 64-bit words: a header, then a word for each of
// its links, and then a word for each of its numbers. A word of zeros is an empty link or the
// number 0, so a new object only needs its header written.
//
// Most words fit in 32 bits, so their low and high halves are kept in separate lists. A narrow
// object only uses the low halves, and takes half as much of the cache and of real memory. An
// object is wide if its shape doesn't fit in a header, or it has held a number that needed 64 bits.

// The position of a word. An object's address is that of its header, and a link is its target's.
pub type Address = u32

// No object starts at word 0, so that address stands for "no object".
pub const nowhere: Address = 0
pub const first_address: Address = 1

pub data Shape { links: u32, numbers: u32 }

pub inline fn Shape.words(self) -> Int { 1 + Int(@links) + Int(@numbers) }

// The low half of an object's first word. From the top, it has 23 bits that count the links, one
// that says whether the object is wide, and 8 that count the numbers.
pub type Header = u32

// A header with one of these counts means "at least this many".
pub const many_links: u32 = (1 << 23) - 1
pub const many_numbers: u32 = (1 << 8) - 1

const wide_flag: Header = 1 << 8

pub inline fn Shape.header(self) -> Header {
  claim links_in(result) == min(@links, many_links)
  claim numbers_in(result) == min(@numbers, many_numbers)
  claim is_wide(result) == (@links >= many_links or @numbers >= many_numbers)

  counts = (min(@links, many_links) << 9) | min(@numbers, many_numbers)
  if @links >= many_links or @numbers >= many_numbers { widened(counts) } else { counts }
}

pub inline fn links_in(header: Header) -> u32 { header >> 9 }
pub inline fn numbers_in(header: Header) -> u32 { header & many_numbers }
pub inline fn is_wide(header: Header) -> Bool { (header & wide_flag) != 0 }

pub inline fn widened(header: Header) -> Header {
  claim is_wide(result)
  claim links_in(result) == links_in(header) and numbers_in(result) == numbers_in(header)

  header | wide_flag
}

pub inline fn low_half(number: Int) -> u32 { u32.wrap(number) }
pub inline fn high_half(number: Int) -> u32 { u32.wrap(number >> 32) }

pub inline fn narrow_number(low: u32) -> Int { Int(i32.wrap(low)) }
pub inline fn wide_number(low: u32, high: u32) -> Int { Int.wrap((u64(high) << 32) | u64(low)) }

claim every number: Int { wide_number(low_half(number), high_half(number)) == number }
