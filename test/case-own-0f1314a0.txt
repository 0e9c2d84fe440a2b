Which Suspect Is Lying? Case own-0f1314a0

The cake was meant for R&D's <big> launch. By noon, only the plate was left.

Exactly one suspect ate the cake. Exactly two of the four are lying.

Tom: “Zoë ate the cake.”
Zoë: “Either Tom ate the cake or Al is lying, but not both.”
Alexandria: “If I didn’t eat the cake, then Tom is telling the truth.”
Al: “Alexandria ate the cake, and Zoë is lying.”

Who ate the cake, and who must be lying?

A liar’s statement is false, taken as a whole. Everyone else’s is true. The culprit needn’t be a liar.
An “and” is false as soon as one of its parts is false.
An “if” is false only when its first part is true and its second part is false.

The key to case own-0f1314a0

Ruling out Tom and Al. Suppose one of them ate the cake.
  1. With Zoë innocent, Tom’s statement fails, so Tom would be lying.
  2. With Alexandria innocent and Tom lying, Alexandria’s “if” applies but its “then” fails, so Alexandria would be lying.
  3. With Alexandria innocent, one part of Al’s “and” fails, so Al would be lying.
  4. But with Tom, Alexandria and Al lying, there would be three liars, and the rule says exactly two.

Ruling out Zoë. Suppose Zoë ate the cake.
  1. With Zoë guilty, Tom’s statement holds, so Tom would be telling the truth.
  2. With Tom truthful, Alexandria’s “then” holds, which is enough, so Alexandria would be telling the truth.
  3. With Tom and Alexandria truthful, only two are left to lie, so Zoë and Al would be lying.
  4. But Zoë couldn’t be lying: with Tom innocent and Al lying, just one part of Zoë’s statement holds.

That leaves Alexandria. Now some of the liars can be named.
  1. With Zoë innocent, Tom’s statement fails, so Tom is lying.
  2. With Alexandria guilty, Alexandria’s “if” doesn’t apply, which counts as true, so Alexandria is telling the truth.

Alexandria ate the cake. Tom is lying. Alexandria is telling the truth. Of Zoë and Al, exactly one is lying, but the clues don’t settle who.
