// Has `stet prove` prove the laws, which are the promises that span several calls. A promise about
// one call is a claim on that call. README.md says which is where, under "What's proved".
//
// A law promises what its `claim` lines say, wherever its `require` lines hold, in the words of
// terms/. In a `proof fn`, what follows the claims is only their proof, as is all of lemmas/.

import ./laws/following
import ./laws/honest_log
import ./laws/messages
import ./laws/one_head
import ./laws/signatures
