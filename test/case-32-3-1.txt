Which Suspect Is Lying? Case 32-3-1

The chocolate fudge cake was meant for the new printer’s first week without a jam. The lights went out for five minutes, and that was that.

Exactly one suspect ate the cake. Exactly one of the three is lying.

Amara: “Cora ate the cake.”
Barry: “Cora didn’t eat the cake, and Amara didn’t eat it.”
Cora: “If Amara is telling the truth, then Barry is telling the truth.”

Who ate the cake, and who must be lying?

A liar’s statement is false, taken as a whole. Everyone else’s is true. The culprit needn’t be a liar.
An “and” is false as soon as one of its parts is false.
An “if” is false only when its first part is true and its second part is false.

The key to case 32-3-1

Ruling out Amara. Suppose Amara ate the cake.
  1. With Cora innocent, Amara’s statement fails, so Amara would be lying.
  2. With Amara guilty, one part of Barry’s “and” fails, so Barry would be lying.
  3. But with Amara and Barry lying, there would be two liars, and the rule says exactly one.

Ruling out Cora. Suppose Cora ate the cake.
  1. With Cora guilty, one part of Barry’s “and” fails, so Barry would be lying.
  2. With Barry lying, the rule allows no more liars, so Amara and Cora would be telling the truth.
  3. But Cora couldn’t be telling the truth: with Amara truthful and Barry lying, Cora’s “if” applies but its “then” fails.

That leaves Barry. Now the liars can be named.
  1. With Cora innocent, Amara’s statement fails, so Amara is lying.
  2. With Amara lying, the rule allows no more liars, so Barry and Cora are telling the truth.

Barry ate the cake. Amara is lying. Barry and Cora are telling the truth.
