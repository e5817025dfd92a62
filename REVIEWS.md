# Reviews

## 2027-01-09, at a47aef6
I called the package from a separate program, added with `stet add`. I found one bug, a minor one.

These all gave the right answers:
- README.md's three examples, and an importer's `stet test` and `stet release`.
- 200,000 generated checks with refusals, in which a hash of the addresses and contents decides what's called next and whether the test fails. Some kept leftovers or put back a copy of the heap. Each of the 18,787 findings failed in the same words on its replay, and passed without any one choice. None was `:unrepeatable`. Where no copy was put back, each quoted the right calls.
- 30,000 walks of 60 calls, with and without leftovers, compared byte by byte against a model of my own.
- Junk that overflows the stack or sizes a huge list, a memory limit that's hit in a child task, a check inside a check, and 300 checks through `tasks.map`.
- The smallest and largest seeds, the largest `refusals`, limits on memory of 1 or less, growing a block to 2 GiB, and 34 million calls in a run.

### Bug: correct code that grows and trims its blocks fails with the default options
```stet
fn trims(edit heap: Allocator) {
  var blocks = List<Int>()
  for _ in 0..1700 {
    block = heap.resize(heap.allocate(1 << 20), (1 << 20) + 4096)
    blocks.push(heap.resize(block, 600_000))
  }
  for block in blocks { heap.free(block) }
}
```
**The right answer** for `check(trims)` is `:passed`. It keeps to the contract, and SPEC.md says that correct code always passes. It has at most 0.95 GiB in use, which is within the capacity. NOTES.md's rule 1 excuses a run that a limit stops, but by README.md this one is far from any: what the capacity leaves out is "about 100 bytes for each call", so its 6,800 calls should take under 1 MB of the extra 2 GiB.

**It gave** `fails even on a normal heap: the work ran out of memory`, with 3 GiB used. The same 1,700 blocks pass if they're allocated at 600,000 bytes to begin with, and `trims` passes under a limit of 8 GiB. It also happens under a smaller limit: 130 such blocks, which are 78 MB, go over the 256 MiB that README.md suggests for `stet test`.

### For the owner to decide
The program does what README.md or NOTES.md says in each of these, but a user could be hurt. The worst is first.

1. **Should the search stop early when a habit fills the capacity bit by bit?** It only does so for a limit on time or memory. This test fails on `Allocator(0)` in 0.6 s, but `check` had given no verdict when I stopped it after 500 s:
   ```stet
   for _ in 0..2000 {
     buffer = heap.allocate(1 << 20)
     if heap.load(buffer) == 0 { heap.free(buffer) }  // A "pinned" flag that's never set.
   }
   ```
   With a capacity of 16, 32, 64 and 128 MiB, it took 8, 18, 51 and 149 s, and named one choice for each MiB. So the default would take hours, to name the same habit 1,024 times. A limit on time is for each run, so none bounds the check. I don't count it as a bug, since five runs for each choice are promised, and those alone would take many minutes. README.md gives only the time to find one choice.
2. **Should an object's leftovers come back when another block was freed after it?** Keep leftovers, allocate an object of 16 bytes and a name of 40, and store the magic number in the object. Free the object and then the name, and test whether `allocate(16)` begins with the number. That passes with each of 10,000 seeds, since only the name's address is on offer. With the two frees swapped, it's a finding. An allocator with size classes would hand the object back either way, so this is the ticket's own bug, and it's missed. README.md's two limits on leftovers don't mention it.
3. **Should a leak on one seed's heap turn off every check for leaks?** Take a test that allocates `a` and `b`, and leaks `a` if `b` is refused. With refusals, that's a finding. Add a second mistake, by freeing `b` only if `b > a`, and the verdict is `:passed`, with no sign that leaks weren't judged.
4. **Should a finding about leftovers say "the code assumes that fresh memory is zero"?** README.md's `trusts_magic` assumes no such thing, and its block got leftovers, though the report says "junk". This goes with the open question in NOTES.md: with only `immediate_reuse` awkward, the test passes.

I also tried these gaps, which are as README.md gives them:
- A magic number at offset 64 is missed, and one at 56 is found.
- Code that only a second refusal breaks passes.
- A test that turns its own `StopReport` into another failure is said to assume something.
- Leftovers count toward the limit on memory. With them, 9 million pairs of `allocate(64)` and `free` pass, and 12 million get `:fails_anyway`.

I didn't try running out of the 2^29 addresses, which takes more memory than I had.

## 2027-01-09, a second review, at a1a10f8
I called the package from a separate program, and looked where the review above didn't. I found three bugs. Each of them blames a choice for something that isn't an assumption.

These all gave the right answers:
- Three habits that seed 0 hides behind a reused address, each at 1,000 different call numbers. The default seeds found all 3,000.
- Four seeds' addresses and junk, which are the same in native code, JavaScript and Wasm. No word of junk came twice in 1.3 million, over 64 seeds.
- Seven rounds of filling 800 MiB and freeing it, each with another size of block, and growing a block by half at a time to the whole capacity.
- A check inside `tasks.within`, or inside an outer limit on time or memory.
- `bytes` with the smallest and largest addresses and sizes, and tests that can't fail, or fail with several types.

### Bug 1: passing on a copy's refusal is a finding, if the request is for 1,000 bytes or more
```stet
fn pooled(edit heap: Allocator) {
  var own = copy heap  // As when a pool is built with `Pool { heap }`.
  own.free(own.allocate(4096))
  heap = own
}

fn check_refusing<E: Shown>(subject: concurrent fn(edit Allocator) fails E) -> Verdict {
  check(subject, Options { refusals: 1000 })
}
```
**The right answer** for `check_refusing(pooled)` is `:passed`. The test passes the refusal on, and leaves no block live. README.md says that a test may pass on a copy's refusal, and its exception doesn't apply, since the test's own heap refused nothing. NOTES.md says that the words of any refusal then count.

**It gave** this, both in a built program and in `stet test`:
```text
fails with seed 0: a request for 4,096 bytes was refused
  call 1, allocate(4096, alignment: 8), refused a request that fit
    refusal: the code assumes that a request is never refused
```
Sizes of 0, 1 and 999 pass, and 1,000, 4,096 and 1 MiB don't. The same happens with no generic helper, if the test catches the refusal and fails with exactly its words. A plain `check` of `pooled` with refusals passes.

### Bug 2: a limit on memory can get correct, recursive code accused of an assumption
```stet
fn visit(edit heap: Allocator, block: Int, depth: Int) {
  if depth == 0 { return }
  visit(edit heap, block, depth - 1)
  heap.store(block, depth)
}

fn handles_a_move(edit heap: Allocator) {
  block = heap.allocate(8)
  grown = heap.resize(block, 16)
  if grown != block { visit(edit heap, grown, 1_000_000) }
  heap.free(grown)
}
```
**The right answer** with `Options { limits: tasks.Limits { memory: 16 << 20 } }` is `:over_limit`. The code passes with the default options, and with a limit of 32 MiB or more, so only the limit stops it. NOTES.md's rule 1 says that such code is never said to assume anything, whatever the limits, and this isn't among README.md's exceptions.

**It gave** this in a built program, ten times out of ten at each of six limits from 8 to 28 MiB:
```text
fails with seed 0: the work panicked
  call 2, resize(from 8 to 16), moved a block that had room to grow
    move_on_growth: the code assumes that a block grows in place
```
The log says `task stopped: Depth`. It rightly gets `:over_limit` at 4 MiB, and at 16 MiB in `stet test`. A depth of 3 million gets the same finding with the default options, so the owner may also want to say whether the stack counts as a limit.

### Bug 3: with refusals, a test that fails in short spells is often blamed on a refusal
The test first asks a shared port whether a service is up, and fails if it isn't. It then does `heap.free(heap.allocate(8))` 500 times. On each run, a service that's up goes down with a chance of 1 in 100, and one that's down comes back with a chance of 1 in 6. I checked it 1,000 times with `Options { refusals: 1000 }`.

**The right answer** is never a finding, by NOTES.md's rule 6, since the failure has nothing to do with the heap. README.md allows a test that fails at random "about once in 1,000 checks at worst".

**It gave** 47 findings in the 1,000 checks, such as this:
```text
fails with seed 0: the service is down
  call 271, allocate(8, alignment: 8), refused a request that fit
    refusal: the code assumes that a request is never refused
```
Without refusals, it gave none. For a case with no chance in it, allocate and free one block, and fail on just the 18th to 23rd runs.

### For the owner to decide
The worst is first.

1. **Should junk sometimes be a small number?** A test that's fooled by an unset one-byte flag of 1 passes with the default seeds, and is first found by seed 4,032. Over 1,000 call numbers, the default seeds missed it 984 times. One that's fooled by an unset count from 1 to a million, in four bytes or eight, passes with 10,000 seeds. README.md says that more seeds make a miss less likely, but since no byte of junk is zero, they can't help with the count.
2. **Should a report name alignment when the habit is the order of a hash table?** Allocate three blocks, and require that sorting them by `address / 8 % 1024` leaves them in order. The report says "the code assumes that blocks are aligned more than was asked". Asking for an alignment of 64 or 256, as that suggests, gets the same report. README.md's habits that may be blamed on the wrong assumption don't include this one.
3. **Should the heap use two more of its freedoms?** Both of these tests pass with 10,000 seeds, and README.md doesn't list them among the habits that aren't traced:
   - One keeps a tag in bit 62 of an address, or stores an address as `(address << 1) | 1`. The contract says that an address "may need all of an Int's bits".
   - One allocates with an alignment of 8, and takes an address that's a multiple of 16 to be a multiple of 32.
4. **Should README.md say where the limits on a run fall short?**
   - A limit on time leaves out waits. A test that sleeps for an unset number of milliseconds had no verdict after 20 s in a built program, under `cpu: :total(100ms)`.
   - Under `stet test --js`, the limit on memory does nothing. A test that junk leads to allocate 100 MiB gets `:passed` under a limit of 16 MiB, where native code gets `:over_limit`.
   - Recursive code that's near its limit on memory can get `:unrepeatable`, though it has no chance in it. I built a list of 100,000 nodes and freed it recursively. Under 15 MiB, eight checks passed and two were `:unrepeatable`. README.md lists as tested that a repeatable failure never gets that.
