# Notes

## Open questions
- **What does a clip do if nothing is watched after it?** The spec doesn't say. Here it keeps all the credit that reaches it, which favors dead ends. PageRank would share that credit among all clips.
- **Who gets a division's remainder?** The spec only says that it counts. Here it goes on waiting at the clip that divided, so no link is favored by its place in the list. But a clip passes nothing on once every share rounds to 0: with `--credit 1000`, a clip with 2,000 links keeps all 1,000, where exact fractions give it 150. Sharing out the remainder would mend that, and change every job's scores.
- **Is `certain` about this job, or about exact arithmetic?** Here it's about this job's final scores. Rounding can move a clip's score by about as many units as it has links, so it can part two clips that exact fractions would tie, or reverse them. Once nothing is unsettled, even that order is labeled certain: the clips of `1 2` and `2 1` end 4 apart. Another `--section-size` can round differently.
- **When is the job done?** Here it's when no credit is unsettled, unless the user asks to stop sooner.
- **Should a job from the first release be refused?** It has no id, so rule 6 has a gap for it: a file from another such job with the same links passes for its own, and the job ends with that one's scores, labeled certain. Here it still resumes, so that no work is lost. Importing it again closes the gap.
- **Must one clip's links be allowed to exceed memory?** Here they aren't, which is a gap in rule 7: a clip with 12 million links takes 600 MB. One line of the input also has to fit.

## Rules that must always hold
1. No credit is ever created or lost. Kept, waiting and parceled credit add up to exactly the starting amount, division remainders included.
2. Each parcel is absorbed once.
3. An order is labeled certain only if the gap exceeds all the unsettled credit, so no later step reverses it.
4. A kill, a power cut or a full disk costs at most the step in progress. The job goes on to the same ranking as if nothing had happened.
5. Each step works on the section with the most credit waiting.
6. Damage to a job's files is reported when they're read, and never turns into a wrong ranking.
7. The graph doesn't have to fit in memory, whether it's being imported, run or ranked.

## Other rules
- A clip's kept part rounds up, and each link's share, which is in proportion to its TIMES, rounds down. A clip may link to itself.
- The starting amount, and one clip's TIMES, can each add up to at most 2^63 - 1. An import with more, with a bad line or with no clips is refused. A CR in the middle of a line, even a comment, makes it bad.
- A section is a range of clip ids. A clip's links are never split, so the last clip can take a section past `--section-size`, and one clip's links have to fit in memory.
- The credit that's waiting for a section includes the pending parcels to it. If sections tie, the one with the lowest clips goes first.
- A step sweeps its section's clips in ascending order, until at most an eighth of the credit that was waiting is still waiting there.
- Clips with equal scores are listed by ascending id, and their order is never certain. With `--top`, the last line is still compared with the clip after it.
- ranking.tsv is as of the step that it names. A killed run leaves the earlier one.
- A file from another `init` is damage, even if that had the same links and options. A copy of a job's whole folder is the same job.
- An old copy of a section's file is damage, unless it leaves all the files just as they were after some earlier step. The job then goes on from that step. A job from the first release gets this check once it has taken a step.
- The first release can't read a job that this one has imported or run.
- An interrupted `init` starts over. `init` never replaces a job, even a damaged one. A folder with no graph is a damaged job if it has a ranking or a section that has had a step, and otherwise an interrupted `init`.
- A command stays with the folder that it opened, even if that's moved or another job takes its path. JOB may be a symbolic link, but the job's own files and sections/ may not.
- A second `run` or `init` on a busy job fails at once. `rank` and `status` make a run's next commit wait only while they open the sections' files, and the files that it replaces take up room until they've been read. If the limit on open files is too low for that, it waits for the whole reading.
- `init`, and a ranking of over 2^20 clips, sort through an unnamed file in the job's folder, so they need room and permission to write there.
- After SIGINT or SIGTERM, a run finishes its step, saves the ranking, and ends by that signal. More of them don't hurry it, but SIGKILL is always safe.
- In `status`, `delivered-parcels` counts only those that are still in their senders' files.
