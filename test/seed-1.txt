Which Suspect Is Lying? Case 1-4-2

The chocolate fudge cake was meant for the boss’s birthday. It was last seen in the kitchen, shortly before lunch.

Exactly one suspect ate the cake. Exactly two of the four are lying.

Aiko: “Either Ben didn’t eat the cake or Delia is lying, but not both.”
Ben: “If Caleb is telling the truth, then Aiko is telling the truth.”
Caleb: “Ben didn’t eat the cake, and Delia didn’t eat it.”
Delia: “Caleb didn’t eat the cake.”

Who ate the cake, and who must be lying?

A liar’s statement is false, taken as a whole. Everyone else’s is true. The culprit needn’t be a liar.
An “and” is false as soon as one of its parts is false.
An “if” is false only when its first part is true and its second part is false.

The key to case 1-4-2

Ruling out Aiko. Suppose Aiko ate the cake.
  1. With Ben and Delia innocent, both parts of Caleb’s “and” hold, so Caleb would be telling the truth.
  2. With Caleb innocent, Delia’s statement holds, so Delia would be telling the truth.
  3. With Ben innocent and Delia truthful, just one part of Aiko’s statement holds, so Aiko would be telling the truth.
  4. But with Aiko, Caleb and Delia truthful, only one is left to lie, and the rule says exactly two.

Ruling out Caleb. Suppose Caleb ate the cake.
  1. With Caleb guilty, Delia’s statement fails, so Delia would be lying.
  2. With Ben innocent and Delia lying, Aiko’s “not both” fails, so Aiko would be lying.
  3. With Aiko and Delia lying, the rule allows no more liars, so Ben and Caleb would be telling the truth.
  4. But Ben couldn’t be telling the truth: with Caleb truthful and Aiko lying, Ben’s “if” applies but its “then” fails.

Ruling out Delia. Suppose Delia ate the cake.
  1. With Caleb innocent, Delia’s statement holds, so Delia would be telling the truth.
  2. With Ben innocent and Delia truthful, just one part of Aiko’s statement holds, so Aiko would be telling the truth.
  3. With Aiko truthful, Ben’s “then” holds, which is enough, so Ben would be telling the truth.
  4. But with Aiko, Ben and Delia truthful, only one is left to lie, and the rule says exactly two.

That leaves Ben. Now the liars can be named.
  1. With Ben guilty, one part of Caleb’s “and” fails, so Caleb is lying.
  2. With Caleb lying, Ben’s “if” doesn’t apply, which counts as true, so Ben is telling the truth.
  3. With Caleb innocent, Delia’s statement holds, so Delia is telling the truth.
  4. With Ben guilty and Delia truthful, neither part of Aiko’s statement holds, so Aiko is lying.

Ben ate the cake. Aiko and Caleb are lying. Ben and Delia are telling the truth.
