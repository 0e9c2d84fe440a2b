Gone.
Exactly one suspect ate the cake. Exactly two of the six are lying.
Alexandria: Either Maximilian is telling the truth or Alexandria ate it, but not both.
Mohammadou: Either Gwendoline ate it or Evangeline didn't eat it, but not both.
Evangeline: Either Gwendoline is lying or Mohammadou is lying, but not both.
Maximilian: Either Maximilian ate it or Evangeline is telling the truth, but not both.
Bernadette: Either Mohammadou didn't eat it or Maximilian didn't eat it, or both.
Gwendoline: Either Maximilian ate it or Mohammadou is lying, but not both.
