# Notes

## Open questions
- SPEC.md speaks of "the stated allocator contract" and doesn't state one. README.md gives the one that was chosen, which is close to that of C's `aligned_alloc`, `calloc`, `realloc` and `free`. It leaves out one of their freedoms: a request that fits the capacity is never refused. Should spurious refusals be a choice too?
- A "choice" is taken to be one quirk at one call, and not a quirk for the whole run, so that a result points at a call.
- Even on the normal heap, addresses are near 2^61 and blocks are about 4 GiB apart. So code that packs an address into 32 or 48 bits, or expects blocks to be neighbors, gets `:fails_anyway`, and no assumption is named. Should those be choices too?
- SPEC.md says that correct code always passes, but a limit that a user sets also counts the allocator's own work, and an awkward heap does more. Under 512 KiB, 8,000 correct resizes got a finding of thousands of moves. Should going over a limit be a verdict of its own, which names no assumption?
- Junk is random, and is never what a freed block held. So code passes if only stale or plausible junk breaks it, as when it takes a block with the right magic number to be set up. Should stale contents be a quirk? A new quirk would change what every seed means.
- A normal block is only sure to be aligned to 64, or to what was asked. Code that needs more, such as a page, usually gets `:fails_anyway`, and now and then a finding, depending on the call's number. Should normal mean page-aligned?
- If a test's heap and a copy of it get similar calls under one number, a finding quotes the heap's own, which may not be the one at fault. Only forbidding copies would end that. Should `Allocator` be a unique type?
- The capacity doesn't count the allocator's records. Code that allocates 8 bytes at a time for a count read from junk took 800 MB to fill 64 MiB, so it would take about 13 GB to fill the default. Should a run have a limit on memory by default?

## What must always hold
1. Code that keeps to the contract never fails, whatever the seed, unless it goes over a limit that I set.
2. My block is aligned as I asked, overlaps no other, and keeps what I wrote until I free it, even when it moves.
3. The same seed and calls give me the same addresses and contents.
4. The reported choices make my test fail, and returning any one of them to normal makes it pass.
5. A choice that's returned to normal really is normal: new memory is zero, addresses rise and never come back, and nothing moves.
6. A test that fails on the normal heap, or only now and then, isn't blamed on a choice.

## Other rules
- A check reports one finding, from the first seed that fails. If several choices each break the test, it favors the earliest call.
- Any failure counts during the search. The one that's reported is from the final set of choices, and may differ from the first.
- A panic is reported as "the work panicked". Its own message goes to the log.
- Addresses come back in the opposite order to the one they were given up in. One that's misaligned for a block isn't skipped for an earlier one.
- At one call, reuse overrides a falling address and minimal alignment.
- Every byte of a seed's junk has one bit set, whose number is the seed modulo 8. So it takes several seeds to see every value.
- There's no limit on a run's time by default, since one could fail correct code.
- A check that's canceled fails with `Canceled`, and gives no verdict.
- A leak isn't a failure. A test can look at `heap.bytes_in_use`.
- An allocator keeps a small record of each call and each new address, and panics at its 2^29th new address.
- A copy of a heap numbers its calls on from where it was copied, and gets the same choices at the same numbers. A finding quotes the call with that number on the test's own heap. If there's none, or the quirk can't affect such a call, `culprit.call` is none, and the report says "on a copy of the heap".
