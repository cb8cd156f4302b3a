# Notes

## Open questions
None.

## Rules that must always hold
1. No credit is ever created or lost. Kept, waiting and parceled credit add up to exactly the starting amount, division remainders and what dead ends hand back included.
2. Each parcel is absorbed once, and so is the handed-back credit that travels in it, whatever kills the job.
3. If line N is `certain`, no later step changes which clips are the top N, under the same adjustments. A line is `certain` exactly when its gap to the next clip exceeds the unsettled credit, and every clip ranked below it would still show a strictly lower score if it kept all of that credit. So a tie is never certain. Clips that `--top` cuts off count, even as the next clip, and those at 0 percent don't.
4. A kill, a power cut or a full disk costs at most the step in progress. The job goes on to the same ranking as if nothing had happened.
5. Each step works on the section with the most credit waiting, counting the pending parcels to it and all that was dealt to it. If sections tie, the one with the lowest clips goes first.
6. Damage to a job's files is reported with 3 by each command that reads it, in about the memory that the command needs on the sound job, and never turns into a wrong ranking.
7. Neither the graph nor the seeds have to fit in memory, whether they're being imported, run or ranked. No step takes work for every clip in the job.
8. Every job settles completely.
9. A clip that weighs 0, and that no chain of links reaches from a clip with weight, always scores 0.
10. A job from before there were seeds resumes under `--dead-ends keep`, with equal weights. It gives the answers that it always has, about as fast, and so does a new job with `keep` and no seeds.
11. Adjusting changes nothing in the job: not its scores, its saved ranking or its later runs.
12. A clip at 0 percent never appears in a ranking, and every other clip appears once, unless `--top` cuts it off. With every clip at 100, the ranking is the plain one.
13. No file that the command line names is ignored without a word.
14. With `--top` up to 100,000, adjusted or not, `rank` needs no room or permission to write, however large the job. It prints the start of the whole ranking, and its memory doesn't grow with the number of clips, apart from the account of sections and parcels that every command holds.

## Other rules
- A clip's kept part rounds up, and each link's share, which is in proportion to its TIMES, rounds down. What's left over waits at the clip. A clip may link to itself, and then isn't a dead end.
- To *deal* an amount, take the receivers in ascending order. The first k together get the amount × their weight ÷ all the receivers' weight, rounded down, so nothing is left over.
- The starting amount is `--credit` for each clip, and is dealt among all of the job's clips at once.
- What dead ends hand back takes no further part in the step. At the step's end, it's added up and dealt among the sections, each weighing what its clips do. A section begins its next step by adding up all that it was dealt, and dealing that sum among its clips.
- Another section's part travels in the step's one parcel to it, and is `parceled`. The section's own part is `waiting`. If the sender runs again, a part that's still pending stays with its section, and isn't dealt again.
- The starting amount, and one clip's TIMES, can each add up to at most 2^63 - 1. An import with more, with a bad line in either file or with no clips is refused. A CR in the middle of a line, even a comment, makes it bad.
- The seeds are read before LINKS, which may be empty if they name a clip.
- Telling that `-` and a named pipe are the same pipe needs /dev/stdin to exist. A terminal may be both LINKS and the seeds, under two names, since it can be read again after it ends.
- A section is a range of clip ids. A clip's links are never split, so the last clip can take a section past `--section-size`. A clip that's only in the seeds counts like any other.
- A step sweeps its section's clips in ascending order, until at most an eighth of the credit that was waiting, as rule 5 counts it, is still waiting there. What's handed back doesn't count as still waiting.
- Clips with equal scores are listed by ascending id.
- A clip whose adjusted score rounds down to 0 is still ranked. An adjusted score above 2^63 - 1 is refused even with `--top 0`, and a bad line even if its clip is listed again or isn't in the job.
- `rank` reads all of its adjustments before it looks at the job's files, so a slow pipe doesn't hold up a run.
- ranking.tsv is as of the step that it names. A killed run leaves the earlier one.
- A file from another `init` is damage, even if that had the same links and options. A copy of a job's whole folder is the same job. Jobs from the first release have no id, so two of those with the same links can't be told apart.
- Only `init` reads JOB/scores-job, so only it reports a change there as damage. A folder or a pipe in place of one of the job's files is a failure (1), and not damage.
- An old copy of a section's file is damage, unless it leaves all the files just as they were after some earlier step. The job then goes on from that step. A job from the first release gets this check once it has taken a step.
- An interrupted `init` starts over. `init` never replaces a job, even a damaged one. A folder with no graph is a damaged job if it has a ranking or a section that has had a step, and otherwise an interrupted `init`.
- A command stays with the folder that it opened, even if that's moved or another job takes its path. JOB may be a symbolic link, but the job's own files and sections/ may not.
- A second `run` or `init` on a busy job fails at once. `rank` and `status` make a run's next commit wait only while they open the sections' files, and the files that it replaces take up room until they've been read. If the limit on open files is too low for that, it waits for the whole reading.
- `init` and a long ranking sort through an unnamed file in the job's folder. If `rank` can't write that file, it exits with 1, prints nothing on standard output, and says that `--top` would work.
- After SIGINT or SIGTERM, a run finishes its step, saves the ranking, and ends by that signal. More of them don't hurry it, but SIGKILL is always safe.
- In `status`, `delivered-parcels` counts only those that are still in their senders' files.
