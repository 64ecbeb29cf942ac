# Notes

## Open questions
SPEC.md is a brief, and leaves these open. Each has the answer that the service gives today.
- **What makes an entry "qualifying"?** The organizer sets two marks for each show. Every print in
  the entry needs enough grades (3 by default), and the entry's middle grade has to reach the pass
  grade (fair by default).
- **Where does a series rank?** Its prints are graded and ranked one by one, and the series stands
  where its middle print does, or the lower of two middle ones. So one strong print can't carry a
  weak series.
- **How do the shares above and below settle a tie?** By majority judgment's usual gauge: the
  larger share decides. What is still tied goes to the lower number, which was drawn by lot.
- **Who is a member?** Anyone can make an account, but only those whom the organizer admits take
  part. Otherwise a second account would let someone grade their own print.
- **Whose names are given at the end?** Only those of the makers whose entries hang, and only on
  those entries. Work that's left out stays unsigned.

## What must always hold
1. Nobody grades their own print.
2. Nobody learns who made a print before closing, or which grade another member gave.
3. A print with a better middle grade ranks higher, and a better grade never lowers a print.
4. Every member's best qualifying entry is considered before anyone's second.
5. Frames never overlap or run off a wall.
6. A series hangs complete on one wall, or is left out.
7. Entries don't change once grading opens, and grades and the plan don't change after closing.
