Which Suspect Is Lying? Case 31-4-2

The salted caramel cake was meant for the end of the audit. The note saying “Do not touch” was found folded into a napkin.

Exactly one suspect ate the cake. Exactly two of the four are lying.

Abe: “Bilal ate the cake.”
Bilal: “Either Abe ate the cake or Delia is lying, but not both.”
Chen: “If I didn’t eat the cake, then Abe is telling the truth.”
Delia: “Chen ate the cake, and Bilal is lying.”

Who ate the cake, and who must be lying?

A liar’s statement is false, taken as a whole. Everyone else’s is true. The culprit needn’t be a liar.
An “and” is false as soon as one of its parts is false.
An “if” is false only when its first part is true and its second part is false.

The key to case 31-4-2

Ruling out Abe and Delia. Suppose one of them ate the cake.
  1. With Bilal innocent, Abe’s statement fails, so Abe would be lying.
  2. With Chen innocent and Abe lying, Chen’s “if” applies but its “then” fails, so Chen would be lying.
  3. With Chen innocent, one part of Delia’s “and” fails, so Delia would be lying.
  4. But with Abe, Chen and Delia lying, there would be three liars, and the rule says exactly two.

Ruling out Bilal. Suppose Bilal ate the cake.
  1. With Bilal guilty, Abe’s statement holds, so Abe would be telling the truth.
  2. With Abe truthful, Chen’s “then” holds, which is enough, so Chen would be telling the truth.
  3. With Abe and Chen truthful, only two are left to lie, so Bilal and Delia would be lying.
  4. But Bilal couldn’t be lying: with Abe innocent and Delia lying, just one part of Bilal’s statement holds.

That leaves Chen. Now some of the liars can be named.
  1. With Bilal innocent, Abe’s statement fails, so Abe is lying.
  2. With Chen guilty, Chen’s “if” doesn’t apply, which counts as true, so Chen is telling the truth.

Chen ate the cake. Abe is lying. Chen is telling the truth. Of Bilal and Delia, exactly one is lying, but the clues don’t settle who.
