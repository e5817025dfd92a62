# Notes

## What must always hold
README.md gives the limits and exceptions to these.

1. Code that keeps to the contract passes unless a limit stops it, and is never said to assume anything, whatever the limits. With refusals, that's code which then frees its blocks, and finishes or passes the refusal on.
2. My block is aligned as I asked, overlaps no other, and keeps what I wrote until I free it, even when it moves. A refused request leaves every block and `bytes_in_use` as they were.
3. The same seed and calls give me the same addresses, contents and choices, in every release. Keeping leftovers changes only the junk.
4. If a verdict names choices, they make my test fail, and returning any one of them to normal makes it pass.
5. A choice that's returned to normal really is normal: new memory is zero, addresses rise and never come back, nothing moves and nothing is refused.
6. A test that fails on the normal heap, or in one unbroken spell, is never blamed on a choice. One that fails now and then seldom is.
7. If a check with refusals passes, each request that it covers was refused in a run that passed, on the normal heap and with every seed.
8. However I resize blocks within the capacity, that alone doesn't reach the default limit on memory. A resize costs in proportion to the bytes that it adds or drops.

## Other rules
- A check reports one finding, from the first seed that fails. If several choices each break the test, it favors the earliest call. A refusal is narrowed down like any other choice, so a finding has none if the seed's other choices break the test without it.
- Any failure counts during the search. The one that's reported is from the first of the five runs with the final choices, which also decides between `:exposed` and `:over_limit`.
- Only the seed's own run decides whether the search stops at a fourth choice, so `:over_limit` can name more than three.
- A failure counts as a lack of capacity if it has the words of one for the check's own capacity, whatever the size. A request that doesn't fit leaves no trace on the heap, and may have been made on a copy.
- If a run's heap was set to refuse a call and refused none, a failure with the words of any refusal counts as passing one on, since a copy may have been refused.
- A test may put a heap of its own making in place of the one that it's given. If that heap refuses a new block before the check has refused anything, no leaks are judged.
- A finding quotes the call with the choice's number on the test's own heap. If there's none, or the quirk can't affect such a call, `culprit.call` is none, and the report says "on a copy of the heap".
- A limit on memory of exactly 2^48 counts as not set, since it's the default of `tasks.Limits`.
- Addresses come back in the opposite order to the one they were given up in. One that's misaligned for a block isn't skipped for an earlier one.
- Every byte of a seed's junk has one bit set, whose number is the seed modulo 8. So it takes several seeds to see every value.
- `choice.position()` is six times the call's number plus the quirk's row in README.md's table, counted from 0. For a refusal it's -1 minus the call's number. `Choice.at` turns either back into the choice.
