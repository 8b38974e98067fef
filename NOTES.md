# Notes

## Open questions about the spec
None.

## Rules that must always hold
1. No window that contains an entry gets an accepted proof against that head.
2. The neighbors in an accepted proof are adjacent in the tree. A boundary marker only stands in
   for one at that end of the log.
3. The earlier neighbor is stamped before the window opens, and the later one after it closes.
4. The builder makes a proof for every truly empty window, and that proof is accepted.
5. Without the marked call, a head whose signature fails is refused.
6. The log only grows at its end, and stays in timestamp order.
7. Once an auditor has accepted a head, no head that it moves to drops, changes or moves an entry of
   it, or adds one inside a window that it was told is `:empty`. That holds even if the log is
   dishonest, short of a hash collision.
8. An honest log's growth proof is always accepted, and no forged proof gets an honest log accused.
9. An auditor accepts every proof that passes against the head that it holds, with the same verdict.
   It accepts none that fails against both that head and its previous one.
10. A program that's banned as README.md says doesn't build if it uses the marked call.
11. An honest log's proof against an auditor's held or previous head is either accepted or refused
    as `:out_of_date`.
12. The time to build or check a growth proof is logarithmic in the log's size.

For an auditor, the head in rule 1 and the log in rule 2 are those that it holds now.

## Other rules
- Entries may share a stamp, and keep the order that they were appended in.
- A window may be a single moment. One that closes before it opens is refused.
- An empty log proves any window `:empty_so_far`, by two boundary markers.
- If a neighbor's path shows that the head covers entries out of order, the proof is refused with
  `:log_unordered`, even if the window is empty.
- A growth proof names no sizes. From the empty head, or between equal sizes, it has no nodes, and
  one that has any is `:not_linked`.
- Added entries are compared with the latest stamp anywhere under the earlier head, and not with
  each other. So growth from the empty head is never `:out_of_order`.
- An auditor's previous head is the one that it held before its last move to a larger head. A new
  auditor has none. A proof that's `:empty` against it is accepted as `:empty`.
- A proof that's `:empty_so_far` against the previous head is refused as `:out_of_date`, even if its
  window is still empty, or opens after the held head's latest stamp. An auditor refuses any other
  window proof with the reason that the head it holds gives.
- A head carries no time and no name, so an auditor can't tell how old one is.
- A key is refused if its modulus is even, if its exponent is even, 1 or not less than the modulus,
  or if its DER makes either one negative.
- A key's lengths and numbers may have more leading zeros than DER allows, with a length in at most
  seven bytes. An indefinite length is refused.
