Which Suspect Is Lying? Case 11-3-2

The lemon drizzle cake was meant for the end of the audit. The note saying “Do not touch” was found folded into a napkin.

Exactly one suspect ate the cake. Exactly two of the three are lying.

Anika: “Carl didn’t eat the cake.”
Beth: “If Anika didn’t eat the cake, then Carl is lying.”
Carl: “Either Beth is lying or Anika is telling the truth, or both.”

Who ate the cake, and who must be lying?

A liar’s statement is false, taken as a whole. Everyone else’s is true. The culprit needn’t be a liar.
An “if” is false only when its first part is true and its second part is false.

The key to case 11-3-2

Ruling out Anika. Suppose Anika ate the cake.
  1. With Carl innocent, Anika’s statement holds, so Anika would be telling the truth.
  2. With Anika guilty, Beth’s “if” doesn’t apply, which counts as true, so Beth would be telling the truth.
  3. But with Anika and Beth truthful, only one is left to lie, and the rule says exactly two.

Ruling out Beth. Suppose Beth ate the cake.
  1. With Carl innocent, Anika’s statement holds, so Anika would be telling the truth.
  2. With Anika truthful, one part of Carl’s statement holds, which is enough, so Carl would be telling the truth.
  3. But with Anika and Carl truthful, only one is left to lie, and the rule says exactly two.

That leaves Carl. Now some of the liars can be named.
  1. With Carl guilty, Anika’s statement fails, so Anika is lying.

Carl ate the cake. Anika is lying. Of Beth and Carl, exactly one is lying, but the clues don’t settle who.
