# Reviews

## 2027-01-09, at a47aef6
I called the package from a separate program, added with `stet add`. I found one bug, a minor one.

These all gave the right answers:
- README.md's three examples, and an importer's `stet test` and `stet release`.
- 200,000 generated checks with refusals, in which a hash of the addresses and contents decides what's called next and whether the test fails. Some kept leftovers or put back a copy of the heap. Each of the 18,787 findings failed in the same words on its replay, and passed without any one choice. None was `:unrepeatable`. Where no copy was put back, each quoted the right calls.
- 30,000 walks of 60 calls, with and without leftovers, compared byte by byte against a model of my own.
- Junk that overflows the stack or sizes a huge list, a memory limit that's hit in a child task, a check inside a check, and 300 checks through `tasks.map`.
- The smallest and largest seeds, the largest `refusals`, limits on memory of 1 or less, growing a block to 2 GiB, and 34 million calls in a run.

### Bug: correct code that grows and trims its blocks fails with the default options
```stet
fn trims(edit heap: Allocator) {
  var blocks = List<Int>()
  for _ in 0..1700 {
    block = heap.resize(heap.allocate(1 << 20), (1 << 20) + 4096)
    blocks.push(heap.resize(block, 600_000))
  }
  for block in blocks { heap.free(block) }
}
```
**The right answer** for `check(trims)` is `:passed`. It keeps to the contract, and SPEC.md says that correct code always passes. It has at most 0.95 GiB in use, which is within the capacity. NOTES.md's rule 1 excuses a run that a limit stops, but by README.md this one is far from any: what the capacity leaves out is "about 100 bytes for each call", so its 6,800 calls should take under 1 MB of the extra 2 GiB.

**It gave** `fails even on a normal heap: the work ran out of memory`, with 3 GiB used. The same 1,700 blocks pass if they're allocated at 600,000 bytes to begin with, and `trims` passes under a limit of 8 GiB. It also happens under a smaller limit: 130 such blocks, which are 78 MB, go over the 256 MiB that README.md suggests for `stet test`.

### For the owner to decide
The program does what README.md or NOTES.md says in each of these, but a user could be hurt. The worst is first.

1. **Should the search stop early when a habit fills the capacity bit by bit?** It only does so for a limit on time or memory. This test fails on `Allocator(0)` in 0.6 s, but `check` had given no verdict when I stopped it after 500 s:
   ```stet
   for _ in 0..2000 {
     buffer = heap.allocate(1 << 20)
     if heap.load(buffer) == 0 { heap.free(buffer) }  // A "pinned" flag that's never set.
   }
   ```
   With a capacity of 16, 32, 64 and 128 MiB, it took 8, 18, 51 and 149 s, and named one choice for each MiB. So the default would take hours, to name the same habit 1,024 times. A limit on time is for each run, so none bounds the check. I don't count it as a bug, since five runs for each choice are promised, and those alone would take many minutes. README.md gives only the time to find one choice.
2. **Should an object's leftovers come back when another block was freed after it?** Keep leftovers, allocate an object of 16 bytes and a name of 40, and store the magic number in the object. Free the object and then the name, and test whether `allocate(16)` begins with the number. That passes with each of 10,000 seeds, since only the name's address is on offer. With the two frees swapped, it's a finding. An allocator with size classes would hand the object back either way, so this is the ticket's own bug, and it's missed. README.md's two limits on leftovers don't mention it.
3. **Should a leak on one seed's heap turn off every check for leaks?** Take a test that allocates `a` and `b`, and leaks `a` if `b` is refused. With refusals, that's a finding. Add a second mistake, by freeing `b` only if `b > a`, and the verdict is `:passed`, with no sign that leaks weren't judged.
4. **Should a finding about leftovers say "the code assumes that fresh memory is zero"?** README.md's `trusts_magic` assumes no such thing, and its block got leftovers, though the report says "junk". This goes with the open question in NOTES.md: with only `immediate_reuse` awkward, the test passes.

I also tried these gaps, which are as README.md gives them:
- A magic number at offset 64 is missed, and one at 56 is found.
- Code that only a second refusal breaks passes.
- A test that turns its own `StopReport` into another failure is said to assume something.
- Leftovers count toward the limit on memory. With them, 9 million pairs of `allocate(64)` and `free` pass, and 12 million get `:fails_anyway`.

I didn't try running out of the 2^29 addresses, which takes more memory than I had.
