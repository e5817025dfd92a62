# Notes

## Open questions
- SPEC.md speaks of "the stated allocator contract" and doesn't state one. README.md gives the one that was chosen, which is close to that of C's `aligned_alloc`, `calloc`, `realloc` and `free`. It leaves out one of their freedoms: a request that fits the capacity is never refused. Should spurious refusals be a choice too?
- A "choice" is taken to be one quirk at one call, and not a quirk for the whole run, so that a result points at a call.
- Even on the normal heap, addresses are near 2^61 and blocks are about 4 GiB apart. So code that packs an address into 32 or 48 bits, or expects blocks to be neighbors, gets `:fails_anyway`, and no assumption is named. Should those be choices too?

## What must always hold
1. Code that keeps to the contract never fails, whatever the seed.
2. My block is aligned as I asked, overlaps no other, and keeps what I wrote until I free it, even when it moves.
3. The same seed and calls give me the same addresses and contents.
4. The reported choices make my test fail, and returning any one of them to normal makes it pass.
5. A choice that's returned to normal really is normal: new memory is zero, addresses rise and never come back, and nothing moves.
6. A test that fails on the normal heap, or only now and then, isn't blamed on a choice.

## Other rules
- A check reports one finding, from the first seed that fails. If several choices each break the test, it favors the earliest call.
- Any failure counts during the search. The one that's reported is from the final set of choices, and may differ from the first.
- A panic is reported as "the work panicked". Its own message goes to the log.
- At one call, reuse overrides a falling address and minimal alignment.
- Every byte of a seed's junk has one bit set, whose number is the seed modulo 8. So it takes several seeds to see every value.
- There's no limit on a run's time by default, since one could fail correct code.
- A check that's canceled fails with `Canceled`, and gives no verdict.
- A leak isn't a failure. A test can look at `heap.bytes_in_use`.
- An allocator keeps a small record of each call and each new address, and panics at its 2^29th new address.
- A copy of a heap numbers its calls on from where it was copied, and gets the same choices at the same numbers. A finding quotes the call with that number on the test's own heap. If there's none, or the quirk can't affect such a call, `culprit.call` is none, and the report says "on a copy of the heap".
