# awkward
Code that manages its own memory often relies on habits that no allocator promises. It may assume that fresh memory is zero, that addresses rise, or that shrinking a block never moves it. This Stet package finds such habits. It runs your test on simulated heaps that break them on purpose, while keeping to an allocator's contract. If the test fails, it tells you which call broke it, and what the code assumed.

To use it, run `stet add DIR local/awkward`, where DIR is this folder. Then write `may use tasks` below its entry in your package.stet, since it needs tasks to survive a test's panic.

## Checking a test
Write your test as a function that takes a heap, and give it to `check`. An address is an Int, and you reach memory through the heap. Inside the function, use `ensure` or `fail`, since an `expect` would end the whole check at once.

```stet
import local/awkward { Allocator, check, ensure }

fn counts_from_zero(edit heap: Allocator) {
  counter = heap.allocate(8)
  heap.store(counter, heap.load(counter) + 1)
  ensure(heap.load(counter) == 1, "the count is wrong")
}

fn main() { Console.print("{check(counts_from_zero)}") }
```
```text
fails with seed 0: the count is wrong
  call 1, allocate(8, alignment: 8), filled the new bytes with junk
    dirty_contents: the code assumes that fresh memory is zero
```
`check` first runs the test on a *normal* heap, which honors the usual habits. It then runs it on 16 awkward heaps, each of which comes from a *seed*. If one of them makes it fail, `check` reruns it with more and more of that heap's choices returned to normal, and reports the ones that are left.

## Reading the finding
The first line has the seed and your test's own failure. Each pair of lines below it is one *choice*, which is one quirk of the heap at one call. It says what the heap did at that call, and which assumption that exposes. If there are several, the test needs all of them to fail.

Here the test's first call got a block full of junk, and the code took it for zero. With `allocate_zeroed` in place of `allocate`, the check passes, and you can keep `expect check(counts_from_zero) == :passed` among your tests. A check reports one habit at a time, so run it again after each fix, as demo/main.stet does.

## Replaying it
`finding.replay()` returns a new heap that's awkward at just the reported choices. Run your code on it to see the failure again, and to look at what it left in memory.

```stet
import local/awkward { Allocator, check }

fn trims_a_block(edit heap: Allocator) {
  block = heap.allocate(16)
  _ = heap.resize(block, 8)  // This ignores the address that it returns.
  heap.store(block, 1)
}

fn main() {
  :exposed(finding) = check(trims_a_block) else return
  var heap = finding.replay()
  trims_a_block(edit heap) catch failure { Console.print("{failure}") }
  for index, call in heap.calls { Console.print("call {index + 1}: {call}") }
}
```
```text
0x2000000100000040 was used after call 2 moved its block
call 1: allocate(16, alignment: 8)
call 2: resize(from 16 to 8)
```

## Two more kinds of habit
**To find code that can't cope with running out of memory,** ask `check` to *refuse* requests. It reruns the test with each one refused in turn, and also looks for blocks that are then never freed.

```stet
import local/awkward { Allocator, Options, check }

fn loads_two(edit heap: Allocator, cleans_up: Bool) {
  header = heap.allocate(8)
  body = heap.allocate(16) catch failure {
    if cleans_up { heap.free(header) }
    fail failure
  }

  heap.free(body)
  heap.free(header)
}

fn main() {
  for cleans_up in [false, true] {
    verdict = check((edit heap) => loads_two(edit heap, cleans_up), Options { refusals: 1000 })
    Console.print("{verdict}")
  }
}
```
```text
fails with seed 0: the block from call 1 is never freed
  call 2, allocate(16, alignment: 8), refused a request that fit
    refusal: the code assumes that a request is never refused
passed
```
**To find code that's fooled by a freed block's bytes,** which a real allocator often hands straight back, have the test keep *leftovers*. This one passes once it stores 0 over the number before the free.

```stet
import local/awkward { Allocator, check, ensure }

const magic = 0xC0FFEE

fn trusts_magic(edit heap: Allocator) {
  heap.keep_leftovers()
  object = heap.allocate(16)
  heap.store(object, magic)
  heap.free(object)
  ensure(heap.load(heap.allocate(16)) != magic, "took a dead object for a live one")
}

fn main() { Console.print("{check(trusts_magic)}") }
```
```text
fails with seed 0: took a dead object for a live one
  call 3, allocate(16, alignment: 8), filled the new bytes with junk
    dirty_contents: the code assumes that fresh memory is zero
  call 3, allocate(16, alignment: 8), reused the address that was last given up
    immediate_reuse: the code assumes that an old address doesn't come back
```

## What's proved and what's tested
These are **proved of the heap,** for every seed, size and set of choices:
- Your block has the size and alignment that you asked for, is zero if you asked for that, and overlaps no other.
- A resize keeps the bytes that fit, and the alignment. Allocating, resizing and freeing leave your other blocks alone.
- `bytes_in_use` is the total size of the live blocks, and is never more than the capacity.
- A call fails just when the contract says that it does, and then changes nothing, except that a refused one is listed.
- `bytes` and `load` read your block's own bytes, and `write` and `store` change just the bytes in their range. A stored number loads back the same.
- Each call is awkward or normal just as the heap's choices and the table of quirks say. Seed 0, the normal heap and `with_choices` have just the choices that they should, and no seed has a refusal.
- Leftovers are kept, used up and put in place of junk as the first three rules for them say.
- Allocating, resizing, freeing, `keep_leftovers`, `write`, `load` and `store` never panic, unless the heap runs out of addresses or the machine out of memory.

The compiler also checks that the heap uses no clock, randomness or other input, so the same seed and calls give the same addresses and contents.

These are **proved of `check`,** about the runs that it asks for:
- You get `:passed` just when no run failed, and only after a run on the normal heap and one with each seed. With refusals, it has also rerun each of those for each request that's covered, on a heap that's set to refuse that call.
- It sets a heap to refuse a call only if you ask, only after the test has passed on all of those heaps, and never more than one call in a run.
- You get `:fails_anyway` only if a run on the normal heap failed, and any other verdict only if one passed.
- Every run is given your limits, and the default one on memory unless you set your own.
- Before choices are named, the test has failed five times on their replay, and passed five times without each one of them. A run has also passed between an earlier failure and those five, so one unbroken spell of failures isn't enough. This is checked on every call, and it's the checking that's proved.
- A finding's failure never comes from a run that was counted as going over a limit, and that of an overrun with choices always does.
- More than three choices are named only if the seed's own heap had a failure that wasn't counted as a limit or a lack of capacity. An overrun names none only if its replay had one that was, and the search needed a fourth choice.
- The search gives up only at a fourth choice, or if it never saw the test fail, or saw it both fail and pass with the same choices.

Those proofs don't look inside a run, and they don't say that a check ends or finds the cause of a failure. They suppose that your test doesn't itself call `check`. They're made for this package's own uses of `check`, which differ from yours in the test and its type of failure.

These are **only tested:**
- Correct code passes from end to end, with or without refusals or leftovers, and isn't said to assume anything under a tight limit on memory.
- A repeatable failure gets a finding or an overrun, and a search ends soon after a test stops failing. The search is tried on every possible test of four choices, and each of its runs gets the choices that it asked for.
- A run gives your test the right heap, is stopped by its limits, and is judged truly. That covers panics, cancels, leaks and passing a refusal on, and telling a limit or a lack of capacity from any other failure.
- Requests are refused in order, no later ones are, and a rerun gets as far as the refused call.
- A seed other than 0 has its own mix of choices, and a seed means the same in every release. Junk takes every value but zero.
- Leftovers change no address and no other junk, and a copy of a heap keeps its own.
- A failure has the right `Misuse` or `OutOfMemory`, and a report has the right words and quotes the right call.
- Edits that you make through `bytes` work, and the defaults are as given here.
- Freed memory is given back, blocks take no more memory than is said below, and a resize costs in proportion to the bytes that it adds or drops.

## The rules in full
### The contract
| Call | What it does |
|-|-|
| `allocate(size, alignment = 8)` | Returns a new block's address. Its bytes may be anything. |
| `allocate_zeroed(size, alignment = 8)` | Does the same, with every byte zero. |
| `resize(address, size)` | Returns the block's address, which may be a new one. The block keeps its alignment and as many bytes as fit. Added bytes may be anything. |
| `free(address)` | Ends the block. Its address may be handed out again. |
| `bytes(address, size)` | Returns part of a block, to read or to change in place. |
| `write(address, bytes)`, `load(address)`, `store(address, n)` | Write bytes, or read or write an Int as eight bytes with the lowest first, anywhere inside a block. |

- An address is above 0, and is a multiple of the alignment, which is a power of two up to 2^29. It may need all of an Int's bits.
- Blocks don't overlap, and the address just past a block's end isn't in another. A size may be 0.
- A block's bytes change only when you change them.
- A request fails with `OutOfMemory` if the live blocks' sizes would add up to more than the capacity. One that fits fails only if you asked for refusals.
- Going outside a block, using one that has been freed or moved, or passing a bad size or alignment is a *breach*. It fails with `Misuse`, unless the address happens to be in another live block, as it is after a reuse.
- **`free(0)` is a breach too,** unlike in C. `free` and `resize` need the address at which a live block starts.
- A call that fails changes nothing, except that a refused one is listed in `heap.calls`.

Nothing else is promised.

### The quirks
Calls of `allocate`, `allocate_zeroed`, `resize` and `free` that succeed or are refused are numbered from 1, and listed in `heap.calls`.

| Quirk | When it's awkward | When it's normal |
|-|-|-|
| `dirty_contents` | New bytes are junk, which is never zero | All are zero |
| `minimal_alignment` | A new address has the alignment that was asked for, and no more | It's also a multiple of 64 |
| `falling_address` | A new address is below all the earlier ones | It's above them |
| `move_on_shrink` | A resize to the same size or less moves the block | It stays |
| `move_on_growth` | A resize to a larger size moves the block | It stays |
| `immediate_reuse` | A block gets the address that was last given up, if that's aligned for it | It gets a new one |
| `refusal` | A request that fits fails with `OutOfMemory` | It succeeds |

At one call, reuse overrides the other two quirks of an address, and a refusal overrides them all. No seed draws a refusal. Seed 0 makes every other choice awkward, and each other seed has its own mix.

To use a heap without `check`, call `Allocator(seed)`, `Allocator.normal()` or `Allocator.with_choices(seed, choices)`, which is awkward at just those choices. A copy of a heap numbers its calls on from where it was copied, and gets the same choices at the same numbers.

### The options
| In `check(test, Options { … })` | What it sets | By default |
|-|-|-|
| `seeds: [3]` | The seeds to try | 0 to 15 |
| `capacity: 4096` | The most bytes in use at once, up to 2 GiB | 1 GiB |
| `refusals: 1000` | How many requests to refuse on each heap | 0 |
| `limits: tasks.Limits { memory: 8 << 30 }` | The real memory of each run. `Int.max_value()` lifts the limit | 2 GiB more than the capacity |
| `limits: tasks.Limits { cpu: :total(1s) }` | The CPU time of each run. This leaves the limit on memory as it was | No limit |

The limits are there because junk can make code loop or allocate without end. The capacity doesn't stop that, since it leaves out the heap's records, which take about 100 bytes for each call. A byte in use takes 4/3 of a byte at worst, however its block was resized, and a block can take about 200 bytes more. While a block shrinks it may be held twice, which makes 7/3 for that one block. So resizing within the capacity doesn't by itself reach the default limit, with one exception that's given below.

A call takes about 50 ns. Finding one choice among three million calls takes 6 or 7 seconds (bench/main.stet).

### The verdicts
A run fails if the test fails, panics, aborts its task or goes over a limit. A panic is reported as "the work panicked", and its own message goes to the log. If you call `check` from a test, and the code may panic or go over a limit, begin that test with `sim.allow_panics(1000)`.

| `check` returns | When |
|-|-|
| `:passed` | Every run passed. |
| `:exposed(finding)` | The test fails with `finding.culprits` awkward, and passes if any one of them is normal. |
| `:over_limit(overrun)` | The same, but it fails by going over a limit on time or memory. The heap's own work counts toward those, so no assumption is named. |
| `:fails_anyway(failure)` | It fails on the normal heap, as code that reads a freed block does, or goes over a limit there. |
| `:unrepeatable(failure)` | It gave different results for the same choices. |

A check that's canceled fails with `Canceled`, and gives no verdict. A `Finding` and an `Overrun` each have a `seed`, a `capacity`, a `failure`, `culprits`, `choices()` and `replay()`. A replay is only a heap, and has no limits of its own.

If the seed's run went over a limit or filled the capacity, the search stops when it comes to need a fourth choice, counting any refusal. The verdict is then an overrun with that run's failure and no choices. Its replay is the seed's own heap, with that run's refusal, whose number is `refused_call`. Filling the capacity with three choices or fewer is still a finding.

To get such a habit named, make the test fail the first time that it bites. For a leak, end with `ensure(heap.bytes_in_use == 0, "a buffer is left")`.

### Refusals
A *request* is a call of `allocate`, `allocate_zeroed` or `resize` that's valid and fits, even a shrink or one for 0 bytes. A refused one fails with an `OutOfMemory` whose `capacity` is none, and which says "a request for 16 bytes was refused". It's numbered, so a retry is a new call.

Once the test has passed with nothing refused, `check` takes the normal heap and then each seed's, and refuses the first requests that the test made there, one in each run. So `refusals: 1000` adds up to 17,000 runs. A finding may have both a refusal and other quirks, and one from the normal heap gives your first seed.

In a run in which a request was refused, the test may finish, or pass on the refusal or any failure with exactly its words. Any other failure fails the run, even a real lack of capacity. So does leaving a block live, even an empty one, and the report then names the call that allocated the oldest. In other runs, a leak isn't a failure.

### Leftovers
1. A heap keeps none until you call `keep_leftovers()`. That call can't fail, gets no number, and changes nothing if it's repeated. From then on, a block that's freed or moved leaves its first 64 bytes at its old address, as they were before that call.
2. The next block at that address has them in place of junk, at the same offsets. Those that it doesn't get are gone, even if it grows later.
3. They only ever replace junk. So `allocate_zeroed` still gives zeros, a block that moves there keeps its own bytes, and new bytes are zero if `dirty_contents` is normal at that call.
4. They change no address or call's number, and don't count toward `bytes_in_use` or the capacity, though they do toward a run's limit on memory. Reading a freed block is still a breach.
5. A copy of the heap starts with the same leftovers, and goes on keeping its own.

## Limits and exceptions
### Habits that a check can miss
- A habit that only some junk breaks can be missed. More seeds make that less likely.
- No byte of junk is zero, so it's never a small count of several bytes, and a byte of it is seldom 1. Code that only such a count would break passes with any seeds, and code that only a flag of 1 would break usually passes with the default ones.
- No address has bit 62 set, and a new address for an 8-aligned block is never a multiple of 16 but not of 32. Code that only those would break passes.
- Code that only a freed block's bytes would break passes, unless its test keeps leftovers. Even then, it passes if they're past the 64th byte, or if another block was freed in between, since only the last address to be given up is on offer, whatever its size.
- Leftovers may be zero, so they can hide a habit that junk would show. Check your code both with them and without.
- **A leak with nothing refused, on even one heap, turns off every check for leaks,** and the verdict doesn't say so.
- Code that only a second refusal breaks passes. `Allocator.with_choices` takes any number of refusals.
- A request is refused by its number. If a test's calls vary from run to run on the same heap, it may never be reached, and the check can still pass.
- Only the requests on the test's own heap are counted, and leaks are judged only if that heap refused one. A copy is refused at the same number, so putting a copy back doesn't make a retry a new call.

### Reports that can mislead
- A finding about leftovers names both `dirty_contents` and `immediate_reuse`, and speaks of junk and zero memory, even if the code only trusted a leftover.
- Code that relies on the order of a hash table of addresses may be said to assume more alignment, since that choice changes an address's low bits.
- Even on the normal heap, addresses are near 2^61, blocks are about 4 GiB apart, and a block is only sure to be aligned to 64, or to what was asked. Code that needs narrow addresses, neighboring blocks or more alignment may get `:fails_anyway`, or be blamed on the wrong assumption.
- If a heap and its copy get similar calls under one number, a report quotes the heap's own, which may not be the one at fault.

### When correct code can be blamed
- A test may fail for a reason apart from the heap, as when a service is down. **Several spells of that can fool a check.** A test that fails at random is blamed on a choice about once in 1,000 checks at worst, but only if each run has the same chance of failing, whatever the others did.
- A test has to catch any error of its own that stands for a refusal, such as a loader's "out of memory". Otherwise that's a finding.
- A test may pass on a copy's refusal, even before its own heap gets to that request. But if its own heap refused another size in that run, the failure has to reach `check` as an `OutOfMemory` that no type parameter hides.
- If your test calls `tasks.isolated` itself, the limit on memory may stop just that call. Let its `StopReport` pass on to `check`. If you turn it into another failure, or hide it behind a type parameter, it counts as your test's own.
- **Running out of stack can look like any other panic,** though the log then says `task stopped: Depth`. The stack is finite, and a limit on memory bounds it further. So code that recurses deeply only on an awkward heap may be said to assume something. A million levels can need a limit of 32 MiB, and may not fit at all in a build that isn't optimized. Raise the limit, or use a loop.
- A heap panics at its 2^29th new address, which takes a limit on memory of over 32 GiB. That counts as an ordinary panic too.

### Time and memory
- A lack of capacity only stops the search early if the test passes on the `OutOfMemory`, or a failure with exactly its words. **A reworded one is searched in full,** which can take hours if a habit fills the capacity bit by bit.
- A limit on time leaves out waits, so it doesn't stop a test that sleeps for too long. A limit on memory does nothing in JavaScript.
- Recursive code that's near its limit on memory may pass in one run and not in the next, and so get `:unrepeatable`.
- A block of almost exactly 2 GiB that's shrunk in small steps, with the largest capacity kept full, can't be copied. So it may keep all of its memory, and the run may reach the default limit.
- **`stet test` keeps the memory of each stopped run until the test ends,** and a check stops ten or more. So if the code may run away there, set a smaller limit, such as `memory: 256 << 20`. A built program gets the memory back after each run.

To work on the package itself, start with AGENTS.md, which says where the code and the tests are.
