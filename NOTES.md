# Notes

## Open questions
- SPEC.md speaks of "the stated allocator contract" and doesn't state one. README.md gives the one that was chosen, which is close to that of C's `aligned_alloc`, `calloc`, `realloc` and `free`. It leaves out one of their freedoms: a request that fits the capacity is never refused. Should spurious refusals be a choice too?
- A "choice" is taken to be one quirk at one call, and not a quirk for the whole run, so that a result points at a call.

## What must always hold
1. Code that keeps to the contract never fails, whatever the seed.
2. My block is aligned as I asked, overlaps no other, and keeps what I wrote until I free it, even when it moves.
3. The same seed and calls give me the same addresses and contents.
4. The reported choices make my test fail, and returning any one of them to normal makes it pass.
5. A choice that's returned to normal really is normal: new memory is zero, addresses rise and never come back, and nothing moves.
6. A test that fails on the normal heap, or only now and then, isn't blamed on a choice.
