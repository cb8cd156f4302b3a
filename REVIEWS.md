# Reviews

The owner has since decided these. The first review's points 1 to 3, and the second's 1 and 8, were faults, and are fixed. The others stay as built.

## 2027-01-09, at commit 3845013
**No bug was found.**

### For the owner to decide
Each of these was seen in the built program. None breaks a stated rule, but each could hurt a user. The worst is first.

1. **A second `--adjust` silently replaces the first, so a clip that was taken down can be published.** In README.md's first job, with `1 0` in takedowns.txt and `2 50` in demotions.txt, `rank job --adjust takedowns.txt --adjust demotions.txt` exits with 0 and lists clip 1 first. A second `--seeds` does the same. Many tools let the last option win, but should this one refuse it, or read both?
2. **In an adjusted ranking, a first place that's `certain` can still be lost.** README.md names this gap. Import the lines `1`, `2` and `3` with `--credit 1000 --section-size 1 --dead-ends keep`, and run 2 steps. With the adjustments `1 300` and `3 1000`, `rank --top 1` prints `1 1 3000 certain`. One step later it prints `1 3 10000 certain`. In a plain ranking, `certain` holds against every clip below, so a reader may expect that here. This goes with the open question in NOTES.md.
3. **Naming one pipe twice can make a job with no links.** `printf '1 2\n2 1\n' | scores init job - --seeds /dev/stdin` exits with 0, having read every link as a seed. With `--seeds -`, it's refused.
4. **A run that's suspended, as by Ctrl-Z, can block `rank` and `status` until it's resumed.** That happened in 7 of 20 tries, on a job with 330 sections. After a while they say that they're waiting for a lock.
5. **Dealing favors some clips by their ids, and README.md only warns of rounding along links.** After `seq 100 | scores init job - --credit 1000 --section-size 1` and a run, 100 identical clips score from 885 (clip 1) to 1196 (clip 100, `certain`). Under `keep`, each scores 1000. It follows NOTES.md's rule, and at the default `--credit` the spread is one part in a million.
6. **The default, `--dead-ends return`, is slower than the only times that README.md gives for settling.** On 3 million links with 30% dead ends, it took about 2.6 times the steps of `keep`: 264 against 101 as 4 sections, and 20,789 against 8,067 (3.5 minutes) as 330.

### What was tried
- **A separate model,** in Python, from README.md and NOTES.md. It agreed byte for byte on about 1,800 random jobs, at five points in each. They had ids, TIMES, weights and credit up to the limits, ties, both rules for dead ends, adjustments, `--top` and scores that overflow.
- **Input:** named pipes with a late or slow writer, standard input that's closed or partly read, a byte-order mark, bare CRs, leading zeros, and `rank` piped into its own `--adjust`. Output to a full disk.
- **The job's files:** cut short, reached through links, shared by hard links, and one job inside another. A limit on file size during a step, and low limits on open files.
- **Kills and races:** one job was killed or signaled 126 times, and ended with the same ranking. Imports were killed and begun again. `status` was run some 2,900 times during runs, and never took much over 0.1 s. Runs were started while two adjusted rankings sorted on the disk.
- **Size:** 1.5 million clips with an adjustment for each, checked against a plain sort, and with ids spaced by powers of two. 10 million clips with 100 million links were imported, run for over 3,000 steps in 70 MB, and ranked meanwhile. That job wasn't run to its end.
- **Not tried:** real power cuts, and folders that the user can't write to.

### What the claims permit
In a scratch copy with all six of these slips, `stet prove` still proved all 148 claims. README.md now says that these things aren't proved.
- A step skips its sweeps. (This needed two lines of proof, and no change to a claim.)
- The sweeps stop at a half, and not an eighth.
- `rank` and `status` overwrite a section's file as they take their snapshot.
- `rank` prints something before it has read the adjustments.
- A ranking repeats each section's first clip in place of the others.
- A sort's batch is 2^50 rows.

## 2027-01-09, a second review, at commit f94d72d
**No bug was found.** This one looked where the first didn't, mostly in a release build. The first review's six questions are still open.

### For the owner to decide
Each of these was seen in the built program. The worst is first.

1. **Someone who can only read a large job can't rank it, even with `--top 1`.** On a read-only job of 1.1 million clips, `rank job --top 1` exits with 1, and says `"job/.sort-8376745720816011135": access is denied`. A small job ranks well, so this would first show up on real data. NOTES.md names the limit, but README.md doesn't, and ranking.tsv is no substitute for `--adjust`.
2. **`status` and `rank` can pass a job that can't be finished.** With 4 KB of zeros inside the graph's file, both exit with 0, and `run` exits with 3. So did 1,032 of 5,088 single flipped bits, for `rank` and `run`. That keeps rule 6, but no command checks a whole job, such as a backup, without running it.
3. **A job under `keep` can run about a tenth slower than before there were seeds,** though rule 10 says "as fast". On 300,000 clips with 10 random links each, the median of 25 runs was 6.65 s of CPU, against 6.02 s at commit 20e004b. The answers are the same. I didn't count it as a bug, since the machine was noisy, the first 12 steps take only 3% more instructions, and two other graphs' medians were within 3%.
4. **A suspended `rank` can block a run, which then outlasts SIGTERM and gives wrong advice.** With 1,200 sections and `ulimit -n 1024`, stop a `rank` while it reads, start a run, and send that SIGTERM. It was still waiting 15 s later, and ended once `rank` was resumed. NOTES.md names the wait, but the message says to "end the run that has it", and no run has the lock.
5. **An earlier release calls a sound job damaged.** NOTES.md says that it can't read one that this release has run. At commit 20e004b, it exits with 3 and "the job is damaged", so someone who rolls back may throw the job away. It leaves the job unharmed.
6. **A run silently deletes a user's file in the job's folder if its name begins with `.sort-`,** as in `.sort-order.txt`. Ordinary names, such as adjust.txt, are left alone.
7. **Adjustments are refused if they're reached by a link in the job's folder that leads out of it.** After `ln -s ../adjust.txt job/today`, `rank job --adjust job/today` exits with 1, and tells the user to edit package.stet.
8. **One flipped bit can take gigabytes of memory to report.** With bit 32 flipped in the size at the end of a 7.6 GB graph's file, `status` took 4 GB before it exited with 3. A sound job of that size runs in 92 MB.

### What was tried
- **A large job, to its end:** 10 million clips and 98 million links, with 30% dead ends and the default options, settled in 6,799 steps, 6 minutes and 82 MB. Every clip appeared once, in order and rightly labeled. The scores added up to the starting amount, and each was within a millionth of a floating-point model's.
- **Larger files:** 380 million links (a 7.6 GB graph) were imported in 152 MB, run for 400 steps and ranked. One section of 190 million links (a 2.4 GB block) was imported, run for a step and ranked.
- **Shapes:** chains in both directions, stars, self-links and lone clips, 3 million of each, all settled within 35 s. Ids that are timestamps, hashes or bunched together sorted quickly and correctly.
- **Earlier releases:** 300 random jobs were begun by builds of three earlier commits, and resumed by this one. Their rankings and status matched the old builds' at three points each. A plain `rank` is as fast as before there were adjustments.
- **Failing system calls:** 937 single errors were injected into the built program's opens, reads, writes, syncs, renames and locks, and four more into the sort's file. No command exited with 0 and a wrong answer, and each of the 937 jobs went on to the right ranking. With every sync 50 ms slower, `status` during a run took at most 0.8 s.
- **Damage:** each bit of a small job's files was flipped in turn. Each flip was reported, or made no difference to the ranking. Files were also zeroed, padded and doubled.
- **Permissions:** jobs, files and parent folders that can't be written or can't be read.
- **Input:** sockets, a terminal, non-blocking pipes, process substitution, odd paths and option orders, UTF-16, gzip and control characters.
- **Not tried:** real power cuts, though a trace shows the syncs in the right order, and network file systems.
