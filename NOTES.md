# Notes

## Open questions about the spec
None.

## Rules that must always hold
1. No window that contains an entry gets an accepted proof against that head. An auditor accepts no
   proof at all for a window that has an entry under the head that it holds now.
2. The neighbors in an accepted proof are adjacent in the tree. The earlier one is stamped before
   the window opens, and the later one after it closes. A boundary marker only stands in for one at
   that end of the log, which for an auditor is the log under the head that it holds now.
3. The builder makes a proof for every truly empty window, and that proof is accepted.
4. Without the marked call, a head whose signature fails is refused. A program that's banned as
   README.md says doesn't build if it uses that call.
5. The log only grows at its end, and stays in timestamp order.
6. Once an auditor has accepted a head, no head that it moves to drops, changes or moves an entry of
   it, or adds one inside a window that it was told is `:empty`. That holds even if the log is
   dishonest, short of a hash collision.
7. An honest log's growth proof is always accepted, and no forged proof gets an honest log accused.
8. An auditor accepts every proof that passes against the head that it holds, with the same verdict,
   and none that fails against both that head and its previous one. It refuses an honest log's proof
   against either head only as `:out_of_date`.
9. The time to build or check a growth proof is logarithmic in the log's size.

## Other rules
- Entries may share a stamp, and keep the order that they were appended in.
- A window may be a single moment. One that closes before it opens is refused.
- An empty log proves any window `:empty_so_far`, by two boundary markers.
- If a neighbor's path shows that the head covers entries out of order, the proof is refused with
  `:log_unordered`, even if the window is empty.
- A growth proof names no sizes. From the empty head, or between equal sizes, it has no nodes, and
  one that has any is `:not_linked`.
- Added entries are compared with the latest stamp anywhere under the earlier head, and not with
  each other. So growth from the empty head is never `:out_of_order`.
- A key is refused if its DER makes the modulus or the exponent negative, or has an indefinite
  length. Its lengths and numbers may have more leading zeros than DER allows, with a length in at
  most seven bytes.
