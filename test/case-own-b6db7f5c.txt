Which Suspect Is Lying? Case own-b6db7f5c

Which Suspect Is Lying? Case closed. Or so we thought.

Exactly one suspect ate the cake. Exactly one of the three is lying.

Priya: “Tom ate the cake.”
Tom: “I didn’t eat the cake.”
Zoë: “Priya didn’t eat the cake, and Tom didn’t eat it.”

Who ate the cake, and who must be lying?

A liar’s statement is false, taken as a whole. Everyone else’s is true. The culprit needn’t be a liar.
An “and” is false as soon as one of its parts is false.

The key to case own-b6db7f5c

Ruling out Priya. Suppose Priya ate the cake.
  1. With Tom innocent, Priya’s statement fails, so Priya would be lying.
  2. With Priya guilty, one part of Zoë’s “and” fails, so Zoë would be lying.
  3. But with Priya and Zoë lying, there would be two liars, and the rule says exactly one.

Ruling out Tom. Suppose Tom ate the cake.
  1. With Tom guilty, Tom’s statement fails, so Tom would be lying.
  2. With Tom guilty, one part of Zoë’s “and” fails, so Zoë would be lying.
  3. But with Tom and Zoë lying, there would be two liars, and the rule says exactly one.

That leaves Zoë. Now the liars can be named.
  1. With Tom innocent, Priya’s statement fails, so Priya is lying.
  2. With Priya lying, the rule allows no more liars, so Tom and Zoë are telling the truth.

Zoë ate the cake. Priya is lying. Tom and Zoë are telling the truth.
