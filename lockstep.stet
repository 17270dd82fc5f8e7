// A garbage-collected heap for scripts that have to run in step on machines with different amounts
// of memory.

pub module

import ./core/layout { Address, Shape, nowhere, strong_link }
import ./core/roots { Roots }
import ./core/space { Space }

pub type Root = roots.Root
pub type Released = roots.Released
pub type NoSuchSlot = space.NoSuchSlot

// An object takes one word, and one more for each link and each number.
pub const word_bytes = 8

// A heap's size in bytes. The limit, just under 32 GiB, comes from addresses having 32 bits.
pub type Memory = Int where 0 <= it <= ((1 << 32) - 2) * word_bytes

// The new object doesn't fit beside those that a script could still observe. This is the only
// answer that depends on the console.
pub data OutOfMemory {}

OutOfMemory is Shown {
  fn text(self) -> Text { "the script heap is out of memory" }
}

pub type ScriptHeap { space: Space, roots: Roots }

pub fn ScriptHeap.new(memory: Memory) -> ScriptHeap {
  ScriptHeap { space: Space.new(memory / word_bytes), roots: Roots.new() }
}

// Makes an object whose links are empty and whose numbers are 0.
pub fn ScriptHeap.allocate(edit self, links: Size = 0, numbers: Size = 0) -> Root
    fails OutOfMemory {
  if 1 + links + numbers > @space.free_words() { fail OutOfMemory {} }
  @roots.add(@space.allocate(Shape { links: u32(links), numbers: u32(numbers) }))
}

// Gives up a root. Each one that a call returns has to be released, or its object never dies.
pub fn ScriptHeap.release(edit self, root: Root) fails Released { @roots.release(root) }

// Returns a second root for the same object, which is released separately.
pub fn ScriptHeap.duplicate(edit self, root: Root) -> Root fails Released {
  @roots.add(@roots.address_of(root))
}

pub fn ScriptHeap.is_same_object(self, a: Root, b: Root) -> Bool fails Released {
  @roots.address_of(a) == @roots.address_of(b)
}

pub fn ScriptHeap.link_count(self, object: Root) -> Size fails Released {
  @space.shape(@roots.address_of(object)).links
}

pub fn ScriptHeap.number_count(self, object: Root) -> Size fails Released {
  @space.shape(@roots.address_of(object)).numbers
}

pub fn ScriptHeap.number(self, object: Root, index: Int) -> Int fails Released | NoSuchSlot {
  @space.number(@roots.address_of(object), index)
}

pub fn ScriptHeap.set_number(edit self, object: Root, index: Int, value: Int)
    fails Released | NoSuchSlot {
  @space.set_number(@roots.address_of(object), index, value)
}

// Returns a new root for a link's target, or none if the link is empty.
pub fn ScriptHeap.follow(edit self, object: Root, index: Int) -> Root? fails Released | NoSuchSlot {
  target = @space.target(@roots.address_of(object), index)
  if target == nowhere { none } else { @roots.add(target) }
}

// Makes a link keep `target` alive, or empties the link if that's none.
pub fn ScriptHeap.set_link(edit self, object: Root, index: Int, target: Root?)
    fails Released | NoSuchSlot {
  holder = @roots.address_of(object)
  address = if target is some(root) { @roots.address_of(root) } else { nowhere }
  @space.set_link(holder, index, strong_link(address))
}
