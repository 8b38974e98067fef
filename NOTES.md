# Notes

## Open questions about the spec
- **Should an auditor be able to tell that the log only grew?** The spec asks about one head, so a log
  that drops an entry and signs a new head gets `:empty` for that entry's window. Catching that takes
  a proof that one head extends another, and a way to check that an entry was logged at all. We offer
  neither.
- **Should `append` refuse a stamp that's far ahead?** It has no clock, so it takes one, and then
  refuses each entry until that time. A clock that's set back does the same for a while. The auditor
  is told `:empty` for that period, though events were turned away in it. The alternative is a limit
  on how far ahead a stamp may be, which the spec doesn't give.
- **Does the auditor have to take the log's word that its entries are sorted?** Two adjacent
  neighbors say nothing about an entry that was filed out of order. We assume not, so each node of
  the tree also commits to the earliest and latest stamp below it. The price is that the hashes
  aren't those of a Certificate Transparency log, though the tree's shape is.
- **What does a window past the last entry prove?** The log can still append into it, and a server
  can show an old head. The spec wants such a proof accepted, so it is, with the verdict
  `:empty_so_far` in place of `:empty`. Getting a recent head is left to the auditor, since
  the log's first, empty head gives that verdict for any window. A head could carry the time that it
  was signed, and its log's name so that logs could share a key, but that changes what's signed.
- **Which signature?** The spec names none. We use RSA with SHA-256, as RFC 6962 allows. A
  shared secret wouldn't do, since an auditor could then sign heads.
- **Does the auditor vet the log's key, and limit the size of an answer?** We assume so. A key whose
  modulus is prime, or three times a prime, is read, and anyone can sign for it. Trial division and a
  test for primes would refuse those two, as `openssl pkey -pubin -pubcheck` does, but not every weak
  key. A key of 32,768 bits with an exponent as long takes about 30 s for each head, which a cap on
  either would stop. An answer's time and memory grow only in step with its size.

## Rules that must always hold
1. No window that contains an entry gets an accepted proof against that head.
2. The neighbors in an accepted proof are adjacent in the tree. A boundary marker only stands in
   for one at that end of the log.
3. The earlier neighbor is stamped before the window opens, and the later one after it closes.
4. The builder makes a proof for every truly empty window, and that proof is accepted.
5. Without the marked call, a head whose signature fails is refused.
6. The log only grows at its end, and stays in timestamp order.

## Other rules
- Entries may share a stamp, and keep the order that they were appended in.
- A window may be a single moment. One that closes before it opens is refused.
- An empty log proves any window `:empty_so_far`, by two boundary markers.
- If a neighbor's path shows that the head covers entries out of order, the proof is refused with
  `:log_unordered`, even if the window is empty.
- A key is refused if its modulus is even, if its exponent is even, 1 or not less than the modulus,
  or if its DER makes either one negative.
- A key's lengths and numbers may have more leading zeros than DER allows, with a length in at most
  seven bytes. An indefinite length is refused.
