Which Suspect Is Lying? Case 5-5-2

The chocolate fudge cake was meant for the retirement of the fax machine. It vanished while everyone was looking for the candles.

Exactly one suspect ate the cake. Exactly two of the five are lying.

Aiko: “Bilal ate the cake.”
Bilal: “Celia didn’t eat the cake.”
Celia: “Dora is telling the truth, and Edith is telling the truth.”
Dora: “Either Aiko ate the cake or Bilal is lying, or both.”
Edith: “If Bilal is telling the truth, then Aiko ate the cake.”

Who ate the cake, and who must be lying?

A liar’s statement is false, taken as a whole. Everyone else’s is true. The culprit needn’t be a liar.
An “and” is false as soon as one of its parts is false.
An “if” is false only when its first part is true and its second part is false.

The key to case 5-5-2

Ruling out Aiko. Suppose Aiko ate the cake.
  1. With Celia innocent, Bilal’s statement holds, so Bilal would be telling the truth.
  2. With Aiko guilty, one part of Dora’s statement holds, which is enough, so Dora would be telling the truth.
  3. With Aiko guilty, Edith’s “then” holds, which is enough, so Edith would be telling the truth.
  4. With Dora and Edith truthful, both parts of Celia’s “and” hold, so Celia would be telling the truth.
  5. But with Bilal, Celia, Dora and Edith truthful, only one is left to lie, and the rule says exactly two.

Ruling out Bilal. Suppose Bilal ate the cake.
  1. With Celia innocent, Bilal’s statement holds, so Bilal would be telling the truth.
  2. With Aiko innocent and Bilal truthful, neither part of Dora’s statement holds, so Dora would be lying.
  3. With Dora lying, one part of Celia’s “and” fails, so Celia would be lying.
  4. With Bilal truthful and Aiko innocent, Edith’s “if” applies but its “then” fails, so Edith would be lying.
  5. But with Celia, Dora and Edith lying, there would be three liars, and the rule says exactly two.

Ruling out Dora and Edith. Suppose one of them ate the cake.
  1. With Bilal innocent, Aiko’s statement fails, so Aiko would be lying.
  2. With Celia innocent, Bilal’s statement holds, so Bilal would be telling the truth.
  3. With Aiko innocent and Bilal truthful, neither part of Dora’s statement holds, so Dora would be lying.
  4. With Dora lying, one part of Celia’s “and” fails, so Celia would be lying.
  5. But with Aiko, Celia and Dora lying, there would be three liars, and the rule says exactly two.

That leaves Celia. Now the liars can be named.
  1. With Bilal innocent, Aiko’s statement fails, so Aiko is lying.
  2. With Celia guilty, Bilal’s statement fails, so Bilal is lying.
  3. With Aiko and Bilal lying, the rule allows no more liars, so Celia, Dora and Edith are telling the truth.

Celia ate the cake. Aiko and Bilal are lying. Celia, Dora and Edith are telling the truth.
