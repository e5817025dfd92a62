// How much real memory a run may take, and how blocks keep within that as they're resized.
//
// A block's room is the memory that's set aside for its bytes. Spare room saves copying a block at
// each resize, but counts toward the run's limit. So a block has to fill three quarters of its
// room, which is README.md's 4/3 of a byte for each byte in use:
// - A new block fills all of its room.
// - One that outgrows its room gets an eighth more at most, so it fills over 8/9 of that.
// - One that shrinks below three quarters is copied to memory of just its size. The old room is
//   held during the copy, which makes 7/3. `should_give_back` has the two exceptions.

// The largest block, and the largest capacity.
pub const max_size = 1 << 31

// By default, a run may use this much more memory than the capacity, for spare room, copies, the
// allocator's records and the test's own data.
const allowance = 2 << 30

pub fn default_limit(capacity: Size) -> Int { capacity + allowance }

// Blocks may take all of the largest default limit, apart from a little for the records.
const kept_for_records = 512 << 10
const max_held = default_limit(max_size) - kept_for_records

// A slot takes this much itself, so a smaller room isn't worth giving back.
const small_room = 64

// Blocks above this size are huge. No two of them fit in any capacity.
const huge_size = max_size / 2

fn fills_enough(size: Size, room: Size) -> Bool { 4 * size >= 3 * room }

// Returns the room for a block that has grown to this size.
pub fn room_after_growth(size: Size, room: Size) -> Size {
  require size <= max_size, room <= max_size
  claim size <= result <= max_size and (result == room or 3 * result <= 4 * size)

  if size <= room { return room }

  // A list that doubled could fill the limit. Near the largest size even an eighth is too much,
  // since the room and a copy have to stay under twice that size.
  an_eighth = room / 8
  halfway_to_largest = (max_size - room) / 2
  max(size, room + min(an_eighth, halfway_to_largest))
}

// Whether a block that has shrunk to this size should be copied, to give its spare room back.
// `in_use` is the live blocks' total size, which counts the copy. If the old room doesn't fit
// beside that, a block of almost the largest size has to wait for a later resize.
pub fn should_give_back(size: Size, room: Size, in_use: Size) -> Bool {
  not fills_enough(size, room) and room > small_room and room + in_use <= max_held
}

// Whether the other blocks have to give their spare room back before this one is copied. They have
// fewer bytes than it does, so copying them too is still in proportion.
pub fn needs_others_room(size: Size) -> Bool {
  // Any other block's copy fits in the default limit, beside a full heap at 4/3.
  claim result or every capacity in 0..=max_size {
    4 * capacity / 3 + size <= default_limit(capacity) - kept_for_records
  }

  size > huge_size
}
