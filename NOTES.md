# Notes

## Open questions
None yet.

## Rules that must always hold
1. A scheme is listed as matching only when every bit agrees, and every scheme that was tried and
   agrees is listed.
2. Barring overflow, a replay's result plus its recorded rounding errors equals the exact total.
3. If several schemes match, none is presented as the certain cause.
4. Each replayed operation gives the bits that an IEEE 754 machine gives.
5. Every scheme adds each of my terms exactly once.
6. No addition that's left out of the table lost more than one that's in it.
