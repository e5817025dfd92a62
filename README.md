# awkward
A test allocator for Stet that uses every freedom its contract allows. Give `check` a test, and it runs it on heaps with dirty contents, minimal alignment, falling addresses, forced moves and immediate reuse. If the test fails, `check` reruns it with more and more of those choices returned to normal, and names the ones that are left. If you ask, it also refuses requests, to find code that can't cope with running out of memory.

Add it with `stet add DIR local/awkward`, and grant it `may use tasks`, which it needs to survive a test's panic.

```stet
import local/awkward { Allocator, check, ensure }

fn counts_from_zero(edit heap: Allocator) {
  counter = heap.allocate(8)
  heap.store(counter, heap.load(counter) + 1)
  ensure(heap.load(counter) == 1, "the count is wrong")
}

fn main() { Console.print("{check(counts_from_zero)}") }
```
```text
fails with seed 0: the count is wrong
  call 1, allocate(8, alignment: 8), filled the new bytes with junk
    dirty_contents: the code assumes that fresh memory is zero
```
In a test, write `expect check(counts_from_zero) == :passed`, which holds once `allocate` is changed to `allocate_zeroed`. demo/main.stet finds two habits in a linked list, one after the other.

## The contract
The heap is simulated. An address is an Int, and memory is reached through the Allocator.

| Call | What it does |
|-|-|
| `allocate(size, alignment = 8)` | Returns a new block's address. Its bytes may be anything. |
| `allocate_zeroed(size, alignment = 8)` | The same, with every byte zero. |
| `resize(address, size)` | Returns the block's address, which may be a new one. It keeps its alignment and as many bytes as fit. Added bytes may be anything. |
| `free(address)` | Ends the block. Its address may be handed out again. |
| `bytes(address, size)` | Returns part of a block, to read or to change in place. |
| `write(address, bytes)`, `load(address)`, `store(address, n)` | Write bytes, or read or write an Int, at any address inside a block. |
| `keep_leftovers()` | Lets a reused block start with what the last one left there (see below). |

- An address is above 0, and is a multiple of the alignment, which is a power of two up to 2^29. It may need all of an Int's bits.
- Blocks don't overlap, and the address just past a block's end isn't in another. A size may be 0.
- A block's bytes change only when you change them.
- A request fails with `OutOfMemory` exactly when the live blocks' sizes would add up to more than the capacity. That's 1 GiB unless you set it, and 2 GiB at most. If you ask for refusals, it may also fail when it fits.
- Going outside a block, using one that has been freed or moved, or passing a bad size or alignment is a breach. It fails with `Misuse`, unless the address happens to be in another live block, as it is after a reuse.
- A call that fails changes nothing, except that a refused one is listed in `heap.calls`.

Nothing else is promised.

## The choices
Calls of `allocate`, `allocate_zeroed`, `resize` and `free` that succeed or are refused are numbered from 1, and listed in `heap.calls`. A *choice* is one quirk at one call.

| Quirk | When it's awkward | When it's normal |
|-|-|-|
| `dirty_contents` | No new byte is zero, unless it's a leftover | All are zero |
| `minimal_alignment` | A new address has the alignment that was asked for, and no more | It's also a multiple of 64 |
| `falling_address` | A new address is below all the earlier ones | It's above them |
| `move_on_shrink` | A resize to the same size or less moves the block | It stays |
| `move_on_growth` | A resize to a larger size moves the block | It stays |
| `immediate_reuse` | A block gets the address that was last given up, if that's aligned for it | It gets a new one |
| `refusal` | A request that fits fails with `OutOfMemory` | It succeeds |

No seed draws a refusal. Seed 0 makes every other choice awkward, and each other seed has its own mix. The same seed and calls give the same addresses and contents. To use a heap without `check`, call `Allocator(seed)`, `Allocator.normal()` or `Allocator.with_choices(seed, choices)`.

Some habits aren't traced:
- Junk is never what a freed block held. Code that only that would break passes, unless its test keeps leftovers.
- No byte of junk is zero, so it's never a small count of several bytes, and a byte of it is seldom 1. Code that only such a count would break passes with any seeds, and code that only a flag of 1 would break usually passes with the default ones.
- No address has bit 62 set, and a new address for an 8-aligned block is never a multiple of 16 but not of 32. Code that only those would break passes.
- Code that relies on the order of a hash table of addresses may be said to assume more alignment, since that choice changes an address's low bits.
- Even on the normal heap, addresses are near 2^61 and blocks are about 4 GiB apart, and a block is only sure to be aligned to 64, or to what was asked. Code that needs narrow addresses, neighboring blocks or more alignment may get `:fails_anyway`, or be blamed on the wrong assumption.
- A heap can be copied, and the copy numbers its calls on from there. If both get similar calls under one number, a report quotes the heap's own, which may not be the one at fault.

## The verdict
| `check` returns | When |
|-|-|
| `:passed` | The test passed on the normal heap and with every seed. A habit that only some junk breaks can be missed, and more seeds make that less likely. |
| `:exposed(finding)` | It fails with `finding.culprits` awkward, and passes if any one of them is normal. `finding.replay()` gives that heap again. |
| `:over_limit(overrun)` | The same, but its failure is going over a limit on time or memory, so no assumption is named. It has no choices if it takes more than three to go over a limit or fill the capacity (see below). |
| `:fails_anyway(failure)` | It fails on the normal heap, as code that reads a freed block does, or goes over a limit there. |
| `:unrepeatable(failure)` | It gave different results for the same choices. |

- A run fails if the test fails, panics, aborts its task or goes over a limit. Inside it, use `ensure` or `fail`, since an `expect` ends the whole test at once.
- If the code may panic or go over a limit, and you call `check` from a test, begin that test with `sim.allow_panics(1000)`.
- A test may fail for a reason apart from the heap, as when a service is down. One unbroken spell of that never gets a verdict that names choices, but **several spells can fool a check**. A test that fails at random gets one about once in 1,000 checks at worst. That supposes that each run has the same chance of failing, whatever the others did, so it doesn't hold for spells.
- `check(f, Options { seeds: [3], capacity: 4096 })` sets the seeds, which are otherwise 0 to 15, and the capacity.

A call takes about 50 ns. Finding one choice among three million calls takes about 6 seconds (bench/main.stet).

## Refusing requests
A *request* is a call of `allocate`, `allocate_zeroed` or `resize` that's valid and fits, even a shrink or one for 0 bytes. `Options { refusals: 1000 }` widens the contract, so that any request may be refused. The default is 0, which refuses none.

```stet
import local/awkward { Allocator, Options, check }

fn loads_two(edit heap: Allocator) {
  header = heap.allocate(8)
  body = heap.allocate(16)  // If this fails, nothing frees the header.
  heap.free(body)
  heap.free(header)
}

fn main() { Console.print("{check(loads_two, Options { refusals: 1000 })}") }
```
```text
fails with seed 0: the block from call 1 is never freed
  call 2, allocate(16, alignment: 8), refused a request that fit
    refusal: the code assumes that a request is never refused
```
It passes once the second request is written like this:
```stet
body = heap.allocate(16) catch failure {
  heap.free(header)
  fail failure
}
```
A refused request fails with `OutOfMemory`, whose `capacity` is then none, and says "a request for 16 bytes was refused". It's numbered, so a retry is a new call, and nothing else changes.

If the test passes with nothing refused, `check` takes the normal heap and then each seed's. For each of the first 1,000 requests that the test made there, it reruns the test with just that one refused, so that's up to 17,000 more runs. A failure is narrowed down as usual, and a finding may have both a refusal and other quirks. One from the normal heap gives your first seed.

In a run in which a request was refused:
- The test may finish, or pass on the refusal's failure, or any failure with exactly its words. Any other failure fails the run, even a real lack of capacity.
- It also fails if it leaves a block live, even an empty one. The failure names the call that allocated the oldest. But no leaks are judged if the test leaves a block live with nothing refused, on the normal heap or with any seed.

These are its limits:
- **A leak with nothing refused, on even one heap, turns off every check for leaks,** and the verdict doesn't say so.
- **A check refuses one request in each run,** so it misses code that only a second refusal breaks. `Allocator.with_choices` takes any number of them.
- **A test must catch any error of its own that stands for a refusal,** such as a loader's "out of memory". Otherwise that's a finding.
- A request is refused by its number. If a test's calls vary from run to run on the same heap, a request may never be reached, and the check can still pass.
- Only the requests on the test's own heap are counted, and leaks are judged only if that heap refused one. A copy is refused at the same number, so putting a copy back doesn't make a retry a new call.
- A test may pass on a copy's refusal, even before its own heap gets to that request. If its own heap refused another size in that run, the failure has to reach `check` as an `OutOfMemory` that no type parameter hides, or it's a finding.

## Keeping leftovers
A real allocator often hands a freed block's bytes straight back. To find code that's fooled by that, have your test call `heap.keep_leftovers()`.

```stet
import local/awkward { Allocator, check, ensure }

const magic = 0xC0FFEE

fn trusts_magic(edit heap: Allocator) {
  heap.keep_leftovers()
  object = heap.allocate(16)
  heap.store(object, magic)
  heap.free(object)
  ensure(heap.load(heap.allocate(16)) != magic, "took a dead object for a live one")
}

fn main() { Console.print("{check(trusts_magic)}") }
```
```text
fails with seed 0: took a dead object for a live one
  call 3, allocate(16, alignment: 8), filled the new bytes with junk
    dirty_contents: the code assumes that fresh memory is zero
  call 3, allocate(16, alignment: 8), reused the address that was last given up
    immediate_reuse: the code assumes that an old address doesn't come back
```
It passes once it stores 0 over the number before the free.

The call can't fail, gets no number, and changes nothing if it's repeated. From then on:
- A block that's freed or moved leaves its first 64 bytes at its old address, as they were just before that call. An address that was given up earlier has no leftovers.
- A block that gets that address by `immediate_reuse` has them in place of junk, at the same offsets. Those that it doesn't get are gone, even if it grows later.
- They only ever replace junk. So `allocate_zeroed` still gives zeros, a block that moves there keeps its own bytes, and new bytes are zero if `dirty_contents` is normal at that call. That's why the report names both choices, and speaks of junk and of zero memory even if the code only trusted a leftover.
- They change no address or call's number, and don't count toward `bytes_in_use` or the capacity. Like the allocator's other records, they do count toward a run's limit on memory. Reading a freed block is still a breach.
- A copy of the heap starts with the same leftovers, and goes on keeping its own.

These are its limits:
- **Only 64 bytes are kept,** so it misses code that's only fooled by something further into a block.
- **Only the address that was last given up is on offer,** whatever its size. So if another block was freed after an object, the next block doesn't get that object's leftovers, as it might from an allocator with size classes.
- **Leftovers may be zero,** so they can hide a habit that junk would show. Check your code both with them and without.

## Limits on a run
Junk can make code loop or allocate without end. The capacity doesn't stop that, since it leaves out the allocator's records, which take about 100 bytes for each call. So each run has limits too.
- **Memory** is limited to 2 GiB more than the capacity, which makes 3 GiB by default. To raise or lower that, set your own, as in `Options { limits: tasks.Limits { memory: 8 << 30 } }`. `Int.max_value()` lifts it. It does nothing in JavaScript.
- **Time** has no limit unless you set one, as in `tasks.Limits { cpu: :total(1s) }`. That leaves the limit on memory as it was. It leaves out waits, so it doesn't stop a test that sleeps for too long.

**A byte in use takes 4/3 of a byte of memory at worst,** however its block was resized, and a block can take about 200 bytes more than that. While a block shrinks, it may be held twice, which makes 7/3 for that one block. So resizing within the capacity doesn't by itself reach the default limit. The one exception is a block of almost exactly 2 GiB that's shrunk in small steps, with the largest capacity kept full. It can't be copied then, so it may keep all of its memory, and the run may reach the limit.

A limit also counts the allocator's own work, and an awkward heap does more. Nobody can tell whether that or your code used it up, so the verdict is `:over_limit`:
```text
goes over a limit with seed 0: the work used up its CPU time
  call 1, allocate(8, alignment: 8), filled the new bytes with junk
  the code may be running away, or the limit may be too tight
```
- Like a finding, an `Overrun` has a `seed`, a `failure`, `culprits`, `choices()` and `replay()`. A replay is only a heap, and has no limits of its own.
- If the seed's run went over a limit, or failed for a real lack of capacity, and the search comes to need a fourth choice, it stops. The overrun then has that run's failure and no choices, and its replay is the seed's own heap. A refusal counts among the three choices, and that replay has the run's refusal too, whose number is `refused_call`.
- A lack of capacity that takes three choices or fewer is still a finding. Your test may pass on the `OutOfMemory`, or any failure with exactly its words. **A reworded one is searched in full,** which can take hours if a habit fills the capacity bit by bit.
- To get such a habit named, make the test fail the first time that it bites. For a leak, end with `ensure(heap.bytes_in_use == 0, "a buffer is left")`, and one choice is then enough.
- If your test calls `tasks.isolated` itself, the limit on memory may stop just that call. Let its `StopReport` pass on to `check`. If you turn it into another failure, or hide it behind a type parameter, it counts as your test's own, so correct code may be said to assume something.
- **A limit on memory also bounds the stack,** which is finite even without one. Running out of stack can end a run with a panic, and `check` can't tell that from any other. So correct code that recurses deeply only on an awkward heap may be said to assume something, with the failure "the work panicked". The log then says `task stopped: Depth`. A million levels can need a limit of 32 MiB, and may not fit at all in a build that isn't optimized. Raise the limit, or use a loop.
- Recursive code that's near its limit on memory may pass in one run and not in the next, and so get `:unrepeatable`.
- A heap panics at its 2^29th new address, which takes a limit on memory of over 32 GiB. That counts as an ordinary panic, so correct code may be blamed for it too.
- **`stet test` keeps the memory of each stopped run until the test ends,** and a check stops ten or more. So if the code may run away there, set a smaller limit, such as `memory: 256 << 20`. A built program gets the memory back after each run.

## What's proved and what's tested
These are **proved** of the allocator, for every seed, size and set of choices:
- A new block has the size and alignment that were asked for, is zero if that was asked for, and overlaps no other.
- A resize keeps the bytes that fit, and a move keeps the alignment. A block keeps the number of the call that allocated it.
- Allocating, resizing and freeing leave all other blocks alone. `bytes_in_use` is the live blocks' total, and never more than the capacity.
- Those calls fail exactly when an argument is bad, the request doesn't fit, or it's refused. A call that fails changes nothing, except that a refused one is listed. A `free` is never refused.
- `bytes`, `write`, `load` and `store` succeed exactly when their range is inside a live block. `bytes` and `load` read that block's bytes. `write` and `store` change just the bytes in their range, or nothing if they fail. A stored number loads back the same, and its lowest byte comes first.
- Each call is awkward or normal just as its choices and the table of quirks say, except that reuse overrides the other two quirks of an address, and a refusal overrides them all. `Allocator(0)` makes every choice but a refusal awkward, `normal` none, and `with_choices` just those that it's given. No seed refuses a request.
- A heap keeps no leftovers until you call `keep_leftovers`, which changes nothing else. From then on, a block that's freed or moved leaves the first 64 bytes that it held before the call. They stay until a block takes that address.
- That block gets the leftovers wherever it would have had junk, as far as they reach. So a zeroed block gets none, and nor does one whose `dirty_contents` is normal. A block that grows in place gets none either.
- Allocating, resizing, freeing, `keep_leftovers`, `write`, `load` and `store` never panic, unless the heap runs out of new addresses, of which it has about 2^29. This supposes that the machine has the memory.

These are **proved** of `check`, about the runs that it asks for:
- It returns `:passed` exactly when no run failed, and only after a run on the normal heap and one with each seed.
- Before it returns `:passed`, it takes each request that `refusals` covers in those runs, and reruns the test on the same heap, set to refuse the call with that number. That the test gets as far as the call again is only tested.
- A run's heap is set to refuse one call at most. That only happens if you ask, and once the test has passed on the normal heap and with every seed.
- It returns `:fails_anyway` only if a run on the normal heap failed, and any other verdict only if one passed.
- Every run is given your limits. Unless you set one on memory, that's 2 GiB more than the capacity.
- A finding's failure never comes from a run that was counted as going over a limit, and that of an overrun with choices always does. Telling those runs from the others is only tested.
- A verdict names more than three choices only if a run on the seed's own heap, with or without a refusal, failed within its limits, and not for what was counted as a lack of capacity.
- An overrun names no choices only if its replay had that failure, which was counted as a limit or a lack of capacity, and the search needed a fourth choice.
- If the search picks some choices, it saw the test fail with them, and pass without each one. It gives up only at a fourth choice, or if it never saw the test fail, or saw it both fail and pass with the same choices. That each of its runs gets the choices that it asked for is only tested.

**Checked on every call, and proved to be checked:** `check` returns a finding, or an overrun that has choices, only after the test has failed five times on its `replay()`, and passed five times with each one of its choices returned to normal. A run also has to pass between an earlier failure and those five, so one unbroken spell of failures never gets such a verdict.

The proofs about `check` don't look inside a run. So it's only tested that a run gives your test the right heap and limits, and reports its result and its calls truly. The proofs don't say that a check ends, or that it finds the cause of a failure, and they suppose that the test doesn't itself call `check`. They're made for this package's own uses of it, which differ from yours in the test and its type of failure.

The compiler checks that the allocator uses no clock, randomness or other input, so the same seed and calls give the same addresses and contents.

**Only tested:**
- that a failure, a panic, an abort, or going over a limit on time or memory fails a run, and that a check gives no verdict just when it's canceled
- how a run with a refusal is judged: which failures pass the refusal on, when a leak fails it, and which call that names
- the order in which requests are refused, and that no later ones are
- that the limits stop a run, and that just those stops count as going over a limit
- which failures count as a lack of capacity
- that a repeatable failure always gets a finding or an overrun, and never `:unrepeatable`, apart from recursive code near its limit on memory. The search is also tried on every possible test of four choices.
- that the search ends soon after a test stops failing
- which choices a seed other than 0 draws, that junk takes every value but zero, and that a seed means the same in every release
- that keeping leftovers changes no address, and none of the junk that they don't replace, against a plain model, and that a copy of a heap keeps its own
- edits through `bytes`, other than those that `write` and `store` make
- that a breach fails with the right `Misuse`, and a request that doesn't fit with an `OutOfMemory` that has the capacity, unlike a refusal's
- the call that a finding quotes, and the words of a report
- the default capacity, alignment and seeds, that freed memory is given back, how much memory a byte in use takes, and that a resize costs in proportion to the bytes that it adds or drops
- that correct code passes from end to end, with or without refusals or leftovers, against a plain model of the contract, and that under a tight limit on memory it's never said to assume anything
