# Reviews

## 2027-01-09, at commit 3845013
**No bug was found.**

### For the owner to decide
Each of these was seen in the built program. None breaks a stated rule, but each could hurt a user. The worst is first.

1. **A second `--adjust` silently replaces the first, so a clip that was taken down can be published.** In README.md's first job, with `1 0` in takedowns.txt and `2 50` in demotions.txt, `rank job --adjust takedowns.txt --adjust demotions.txt` exits with 0 and lists clip 1 first. A second `--seeds` does the same. Many tools let the last option win, but should this one refuse it, or read both?
2. **In an adjusted ranking, a first place that's `certain` can still be lost.** README.md names this gap. Import the lines `1`, `2` and `3` with `--credit 1000 --section-size 1 --dead-ends keep`, and run 2 steps. With the adjustments `1 300` and `3 1000`, `rank --top 1` prints `1 1 3000 certain`. One step later it prints `1 3 10000 certain`. In a plain ranking, `certain` holds against every clip below, so a reader may expect that here. This goes with the open question in NOTES.md.
3. **Naming one pipe twice can make a job with no links.** `printf '1 2\n2 1\n' | scores init job - --seeds /dev/stdin` exits with 0, having read every link as a seed. With `--seeds -`, it's refused.
4. **A run that's suspended, as by Ctrl-Z, can block `rank` and `status` until it's resumed.** That happened in 7 of 20 tries, on a job with 330 sections. After a while they say that they're waiting for a lock.
5. **Dealing favors some clips by their ids, and README.md only warns of rounding along links.** After `seq 100 | scores init job - --credit 1000 --section-size 1` and a run, 100 identical clips score from 885 (clip 1) to 1196 (clip 100, `certain`). Under `keep`, each scores 1000. It follows NOTES.md's rule, and at the default `--credit` the spread is one part in a million.
6. **The default, `--dead-ends return`, is slower than the only times that README.md gives for settling.** On 3 million links with 30% dead ends, it took about 2.6 times the steps of `keep`: 264 against 101 as 4 sections, and 20,789 against 8,067 (3.5 minutes) as 330.

### What was tried
- **A separate model,** in Python, from README.md and NOTES.md. It agreed byte for byte on about 1,800 random jobs, at five points in each. They had ids, TIMES, weights and credit up to the limits, ties, both rules for dead ends, adjustments, `--top` and scores that overflow.
- **Input:** named pipes with a late or slow writer, standard input that's closed or partly read, a byte-order mark, bare CRs, leading zeros, and `rank` piped into its own `--adjust`. Output to a full disk.
- **The job's files:** cut short, reached through links, shared by hard links, and one job inside another. A limit on file size during a step, and low limits on open files.
- **Kills and races:** one job was killed or signaled 126 times, and ended with the same ranking. Imports were killed and begun again. `status` was run some 2,900 times during runs, and never took much over 0.1 s. Runs were started while two adjusted rankings sorted on the disk.
- **Size:** 1.5 million clips with an adjustment for each, checked against a plain sort, and with ids spaced by powers of two. 10 million clips with 100 million links were imported, run for over 3,000 steps in 70 MB, and ranked meanwhile. That job wasn't run to its end.
- **Not tried:** real power cuts, and folders that the user can't write to.

### What the claims permit
In a scratch copy with all six of these slips, `stet prove` still proved all 148 claims. README.md now says that these things aren't proved.
- A step skips its sweeps. (This needed two lines of proof, and no change to a claim.)
- The sweeps stop at a half, and not an eighth.
- `rank` and `status` overwrite a section's file as they take their snapshot.
- `rank` prints something before it has read the adjustments.
- A ranking repeats each section's first clip in place of the others.
- A sort's batch is 2^50 rows.
