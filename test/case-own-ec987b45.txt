Which Suspect Is Lying? Case own-ec987b45

The cake was gone by noon.

Exactly one suspect ate the cake. Exactly one of the three is lying.

Priya: “Tom ate the cake.”
Tom: “Zoë is telling the truth.”
Zoë: “Priya ate the cake.”

Who ate the cake, and who must be lying?

A liar’s statement is false, taken as a whole. Everyone else’s is true. The culprit needn’t be a liar.

The key to case own-ec987b45

Ruling out Tom. Suppose Tom ate the cake.
  1. With Priya innocent, Zoë’s statement fails, so Zoë would be lying.
  2. With Zoë lying, Tom’s statement fails, so Tom would be lying.
  3. But with Tom and Zoë lying, there would be two liars, and the rule says exactly one.

Ruling out Zoë. Suppose Zoë ate the cake.
  1. With Tom innocent, Priya’s statement fails, so Priya would be lying.
  2. With Priya innocent, Zoë’s statement fails, so Zoë would be lying.
  3. But with Priya and Zoë lying, there would be two liars, and the rule says exactly one.

That leaves Priya. Now the liars can be named.
  1. With Tom innocent, Priya’s statement fails, so Priya is lying.
  2. With Priya lying, the rule allows no more liars, so Tom and Zoë are telling the truth.

Priya ate the cake. Priya is lying. Tom and Zoë are telling the truth.
