# Notes

## Open questions
- **What does a clip do if nothing is watched after it?** The spec doesn't say. Here it keeps all the credit that reaches it, which favors dead ends. PageRank would share that credit among all clips.
- **Who gets a division's remainder?** The spec only says that it counts. Here it goes on waiting at the clip that divided, so no link is favored by its place in the list.
- **When is the job done?** Here it's when no credit is unsettled, unless the user asks to stop sooner.

## Rules that must always hold
1. No credit is ever created or lost. Kept, waiting and parceled credit add up to exactly the starting amount, division remainders included.
2. Each parcel is absorbed once.
3. An order is labeled certain only if the gap exceeds all the unsettled credit, so no later step reverses it.
4. A kill, a power cut or a full disk costs at most the step in progress. The job goes on to the same ranking as if nothing had happened.
5. Each step works on the section with the most credit waiting.
6. Damage to a job's files is reported when they're read, and never turns into a wrong ranking.
7. The graph doesn't have to fit in memory, whether it's being imported, run or ranked.
