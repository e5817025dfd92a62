# Notes

## Open questions
- Should the default limit on memory be higher for the largest capacity? Resizing alone mustn't reach it, but it still can if a block of almost exactly 2 GiB is shrunk by a few hundred KiB or less at a time, while others take up all that it drops. Stet can only give a list's memory back by copying it, and that block and 2 GiB in use make the whole 4 GiB. I kept the limit, and README.md gives the exception.

## What must always hold
1. Code that keeps to the contract passes unless a limit stops it, and is never said to assume anything, whatever the limits. With refusals, that's code which then frees its blocks, and finishes or passes the refusal on. README.md lists the exceptions.
2. My block is aligned as I asked, overlaps no other, and keeps what I wrote until I free it, even when it moves.
3. The same seed and calls give me the same addresses, contents and choices, in every release.
4. If a verdict names choices, they make my test fail, and returning any one of them to normal makes it pass.
5. A choice that's returned to normal really is normal: new memory is zero, addresses rise and never come back, nothing moves and nothing is refused.
6. A test that fails on the normal heap, or in one unbroken spell, is never blamed on a choice. One that fails now and then seldom is, and README.md gives the limits on that.
7. A refused request leaves every block, its address and bytes, and `bytes_in_use` as they were.
8. If a check with refusals passes, each request that it covers was refused in a run that passed, on the normal heap and with every seed. README.md gives the limits on that, for copies of a heap and for calls that vary by chance.
9. Unless I ask for refusals, nothing is refused, and they make no difference to a verdict.
10. Unless my test asks for leftovers, they make no difference to an address, a block's contents or a verdict.
11. For the same seed and calls, keeping leftovers changes no address, no call's number and no `bytes_in_use`.
12. However I resize blocks within the capacity, that alone doesn't reach the default limit on memory, apart from README.md's one exception. A resize costs in proportion to the bytes that it adds or drops.

## Other rules
- A check reports one finding, from the first seed that fails. If several choices each break the test, it favors the earliest call.
- Any failure counts during the search. The one that's reported is from the final set of choices, and may differ from the first. If the five runs of that set fail in different ways, the first of them decides between `:exposed` and `:over_limit`.
- If the seed's run stayed within its limits and didn't fail for a lack of capacity, the search doesn't stop at a fourth choice, so `:over_limit` can then name more than three.
- A failure counts as a lack of capacity if it has the words of one for the check's own capacity, whatever the size. A request that doesn't fit leaves no trace on the heap, and may have been made on a copy.
- A limit on memory of exactly 2^48 counts as not set, since it's the default of `tasks.Limits`.
- A panic is reported as "the work panicked". Its own message goes to the log.
- Addresses come back in the opposite order to the one they were given up in. One that's misaligned for a block isn't skipped for an earlier one.
- At one call, reuse overrides a falling address and minimal alignment.
- Every byte of a seed's junk has one bit set, whose number is the seed modulo 8. So it takes several seeds to see every value.
- There's no limit on a run's time by default, since one could fail correct code.
- A check that's canceled fails with `Canceled`, and gives no verdict.
- A leak is a failure only in a run in which a request was refused. Otherwise a test can look at `heap.bytes_in_use`.
- A refusal is narrowed down like any other choice, in the order of its call. So if the seed's other choices turn out to break the test without it, the finding has no refusal.
- If a run's heap was set to refuse a call and refused none, a failure with the words of any refusal counts as passing one on, since a copy may have been refused.
- A copy of a heap numbers its calls on from where it was copied, and gets the same choices at the same numbers. A finding quotes the call with that number on the test's own heap. If there's none, or the quirk can't affect such a call, `culprit.call` is none, and the report says "on a copy of the heap".
- Once a test has called `keep_leftovers`, a block that's freed or moved leaves the first 64 bytes that it held before that call. They take the place of junk in the next block at that address, at the same offsets, and the rest of them are gone.
