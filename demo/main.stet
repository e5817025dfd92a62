// A list of names, as it might be inherited from a client. It works on every allocator that its
// authors tried, and has two habits that the contract doesn't back.
import awkward { Address, Allocator, check, ensure }

// A node has the address of the next one, or 0, and then its name's size and its name.
const next_at = 0
const size_at = 8
const name_at = 16
const longest_name = 100

table Version | description: Str {
  inherited   | "As inherited"
  half_fixed  | "After using the address that resize returns"
  fixed       | "After asking for zeroed nodes too"
}

fn new_node(edit heap: Allocator, name: Str, version: Version) -> Address {
  // The first habit is never to set `next`, since fresh memory has always been zero.
  room = name_at + longest_name
  node = if version == :fixed { heap.allocate_zeroed(room) } else { heap.allocate(room) }
  heap.store(node + size_at, name.size)
  heap.write(node + name_at, name)

  // The second is to keep the old address, since trimming a block has never moved it.
  trimmed = heap.resize(node, name_at + name.size)
  if version == :inherited { node } else { trimmed }
}

fn names_from(heap: Allocator, first: Address) -> List<Text> {
  var names = List<Text>(), node = first
  while node != 0 {
    names.push(heap.bytes(node + name_at, heap.load(node + size_at)).utf8_lossy())
    node = heap.load(node + next_at)
  }

  names
}

fn names_read_back(edit heap: Allocator, version: Version) {
  names: List<Text> = ["Ada", "Grace", "Edsger"]
  nodes = names.map(name => new_node(edit heap, name, version))
  for i in 1..nodes.size { heap.store(nodes[i - 1] + next_at, nodes[i]) }
  ensure(names_from(heap, nodes[0]) == names, "the names changed")
}

fn main() {
  for version in Version.all {
    verdict = check((edit heap) => names_read_back(edit heap, version))
    Console.print("{version.description}: {verdict}")
  }
}
