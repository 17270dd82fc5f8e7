// How an object lies in memory, which is a row of 64-bit words: a header, then a word for each of
// its links, and then a word for each of its numbers. A word of zeros is an empty link or the
// number 0, so a new object only needs its header written.

// The position of a word. An object's address is that of its header.
pub type Address = u32

// No object starts at word 0, so that address stands for "no object".
pub const nowhere: Address = 0
pub const first_address: Address = 1

pub data Shape { links: u32, numbers: u32 }

pub fn Shape.header(self) -> u64 {
  claim Shape.of_header(result) == self

  u64(@links) | (u64(@numbers) << 32)
}

pub fn Shape.of_header(header: u64) -> Shape {
  Shape { links: u32.wrap(header), numbers: u32(header >> 32) }
}

pub fn Shape.words(self) -> Int { 1 + Int(@links) + Int(@numbers) }

// A link's word has its target's address, above two flags.
const weak_flag: u64 = 0b01

// Says that the link's word is in its Space's remembered list.
const remembered_flag: u64 = 0b10

pub const empty_link: u64 = 0

pub fn strong_link(target: Address) -> u64 {
  claim target_of(result) == target and not is_weak(result)

  u64(target) << 2
}

pub fn weak_link(target: Address) -> u64 {
  claim target_of(result) == target and is_weak(result)

  strong_link(target) | weak_flag
}

pub fn target_of(link: u64) -> Address { u32.wrap(link >> 2) }
pub fn is_weak(link: u64) -> Bool { (link & weak_flag) != 0 }

pub fn is_remembered(link: u64) -> Bool { (link & remembered_flag) != 0 }

pub fn with_remembered(link: u64, is_set: Bool) -> u64 {
  claim target_of(result) == target_of(link) and is_weak(result) == is_weak(link)
  claim is_remembered(result) == is_set

  if is_set { link | remembered_flag } else { link & ~remembered_flag }
}

// The same link after its target has moved, and no longer marked as remembered.
pub fn retargeted(link: u64, target: Address) -> u64 {
  claim target_of(result) == target and is_weak(result) == is_weak(link)
  claim not is_remembered(result)

  strong_link(target) | (link & weak_flag)
}
