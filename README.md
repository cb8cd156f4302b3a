# scores

`scores` ranks video clips by what people watch next. It's a Linux command, made for graphs that are too large for memory and for jobs that may be killed halfway.

Every clip starts with some *credit*. A clip keeps part of the credit that reaches it, which becomes its score, and passes the rest along its *links* to the clips that are watched next. Credit that no clip has kept yet is *unsettled*. A job works on one *section* of the graph at a time, and saves its work after each such *step*.

## What you can rely on
- **No credit is ever created or lost.** The scores and the unsettled credit add up to exactly the starting amount. This is proved of every step.
- **You can kill a job at any time.** A kill, a power cut or a full disk costs at most the step in progress, and the job goes on to the same ranking. This is tested.
- **You don't have to wait for the end.** If line N of a ranking says `certain`, finishing the job can't change which clips are the top N. This is proved, provided that the lines are sorted correctly, which is tested.
- **Damaged files don't give a wrong ranking.** A command checks what it reads from the job, and stops if that has been damaged. This is tested.
- **The graph doesn't have to fit in memory.** This is tested too.

[What's proved](#whats-proved) has the details, and [Limits](#limits) says what to watch out for.

## Ranking some clips
Build the program in this folder, and put it on your PATH:

```sh
stet release -o out/scores
export PATH="$PWD/out:$PATH"
```

Then try these examples in order, in an empty folder. The first makes a job from five links, of which `1 2 3` says that clip 2 was watched after clip 1 three times. It runs the job until at most 200 credit is unsettled.

```sh
printf '1 2 3\n1 3\n2 1\n3 1\n4 2\n' > links.txt
scores init job links.txt --credit 1000 --section-size 4
scores run job --until 200
cat job/ranking.tsv
```
```text
# step 9
# start 4000
# unsettled 107
# rank	clip	score	above-next
1	1	1801	certain
2	2	1426	certain
3	3	516	certain
4	4	150	-
```

A line is `certain` if its gap to the next clip exceeds all the unsettled credit, and otherwise it's `uncertain`. The small `--credit` and `--section-size` are only for show, and a real job should start with the defaults.

Running the job again resumes it. This time it goes on until all the credit has been kept:

```sh
scores run job
scores status job
```
```text
clips 4
links 5
sections 2
steps 17
start 4000
kept 4000
waiting 0
parceled 0
pending-parcels 0
delivered-parcels 1
```

### Ranking for a topic
To rank for one topic, or by views, give the clips *weights* in a file of *seeds*. The starting credit is then *dealt* to the clips in proportion to their weights. So is the credit that a *dead end*, which is a clip with no links, doesn't keep. This example adds a dead end, clip 5, and ranks from clips 1 and 3:

```sh
printf '3 5\n' >> links.txt
printf '1 3\n3\n' > seeds.txt
scores init topic links.txt --seeds seeds.txt --credit 1000
scores run topic
cat topic/ranking.tsv
```
```text
# step 7
# start 5000
# unsettled 0
# rank	clip	score	above-next
1	1	2375	certain
2	2	1518	certain
3	3	773	certain
4	5	334	certain
5	4	0	-
```

Clip 4 scores 0, since it has no weight and no link leads to it.

### Adjusting a ranking
To promote, demote or leave out clips in one ranking, give them percentages. That changes nothing in the job. This example leaves out the topic's own seeds, halves clip 2 and promotes clip 5:

```sh
printf '1 0\n3 0\n2 50\n5 250\n' > adjust.txt
scores rank topic --adjust adjust.txt
```
```text
# step 7
# start 5000
# unsettled 0
# rank	clip	score	above-next
1	5	835	certain
2	2	759	certain
3	4	0	-
```

The order, `--top` and the last column go by the adjusted scores of the clips that remain, and the heading stays as it was. A promoted clip can gain more than the unsettled credit. So besides the gap, `certain` also requires that every clip below the line would still be lower after keeping all of that credit, even if `--top` cuts it off.

## Commands
**`scores init JOB LINKS`** makes a job in the folder JOB, which has to be new or empty.
- `--credit N` is the starting credit for each clip, which is 1000000000 by default.
- `--keep PERCENT` is the part of its credit that a clip keeps, which is 15 by default.
- `--section-size N` is the number of clips and links to load at a time, which is 1000000 by default.
- `--seeds FILE` gives the clips their weights. Without it, every clip weighs 1.
- `--dead-ends return`, the default, has a dead end keep its percentage and hand back the rest, to be dealt by weight. With `--dead-ends keep`, it keeps all that reaches it.

**`scores run JOB`** starts or resumes the job, and saves JOB/ranking.tsv when it stops. It stops when all credit has settled, or at SIGINT or SIGTERM.
- `--until N` also stops it once at most N credit is unsettled.
- `--steps N` also stops it after N steps.

**`scores rank JOB`** prints the ranking so far, even during a run.
- `--top N` prints only the first N clips.
- `--adjust FILE` promotes, demotes or leaves out clips.

**`scores status JOB`** prints where the credit is, even during a run. Credit is either `kept`, `waiting` in a section, or `parceled`, which means that it's in a *parcel* on its way to another section.

The exit code is 1 for a failure, 2 for a wrong command line, and 3 for a damaged job. A command line is wrong if it gives any option twice, or one pipe as both LINKS and the seeds.

## Input files
Each input is a file, or `-` for standard input. Clips are numbers from 0 to 2^63 - 1. Blank lines and those that start with `#` are skipped.

**Links** have the lines `CLIP NEXT TIMES`, `CLIP NEXT` (which means once) or just `CLIP`, in any order. Repeated links add up.

**Seeds** have the lines `CLIP WEIGHT` or just `CLIP` (which weighs 1), in any order. Repeated clips add up, and all the weights have to add up to between 1 and 2^63 - 1. An unlisted clip weighs 0, and a clip that's only in the seeds joins the job. Only `init` reads the seeds. One ordinary file can be both the links and the seeds, but `-` can't, and nor can one pipe under any names.

**Adjustments** have the lines `CLIP PERCENT`, with PERCENT from 0 to 1000. A clip's score is shown as score × PERCENT ÷ 100, rounded down, and one above 2^63 - 1 is refused. A clip at 0 is left out, and an unlisted one is at 100. If a clip is listed twice, the later line wins, and a clip that isn't in the job is ignored.

## Limits
- **Scores are whole numbers, so keep `--credit` large.** Rounding favors a clip that has many links for its credit, and dealing favors some clips by their ids. With `--credit 1000` and a section for each, 100 identical clips score from 885 to 1196. At the default, they differ by about one part in a million. `certain` is about these rounded scores.
- **Handing credit back takes more steps.** With 30% dead ends, `--dead-ends return` takes nearly three times the steps of `keep`.
- **A suspended command can block others.** A run that's suspended, as by Ctrl-Z, can block `rank` and `status` until it's resumed. If too few open files are allowed for `rank` to open every section at once, a suspended `rank` can block a run.
- **`status` and `rank` don't check a whole job,** since they don't read its links. They can succeed on a job, such as a backup, that a run then finds damaged.
- **An earlier release calls a newer job damaged, though it's sound.** That applies to releases from before there were seeds, and to any job that this one has imported or run.
- **The job's folder is the program's, so keep your own files elsewhere.** A run removes files named `.sort-*` there, and a symbolic link that leads out of the folder isn't followed.
- **A long ranking has to write in the job's folder.** A ranking of over 2^20 clips sorts through a file there, and fails if it can't. With `--top` up to 100,000, `rank` needs no room or permission to write.

### Time and memory
With 10 million clips and 100 million links, `init` took 38 s and 120 MB of memory, and the job's folder took 2 GB. A step took 50 ms and 80 MB. A seed for every clip made `init` take half as long again, and a step 80 ms and 100 MB. Under `--dead-ends keep`, a tenth of that graph settles completely in 26 s.

Besides one section, a run holds about 70 bytes for each pair of sections that a parcel joins, and each step looks through them. Under `return`, every section with a dead end sends a parcel to every section with weight, so 1,000 sections can take 76 MB, and 24 ms a step. Raise `--section-size` if there would be more than that. Small sections are slow in any case: under `keep`, 3 million links settle in 6 s as 4 sections, and in a minute as 330.

The links and the seeds may be larger than memory, but one clip's links have to fit (12 million take 600 MB), and so does one line of either file. The adjustments have to fit too. Ranking 10 million clips took 1 s and 50 MB, and 7 s and 550 MB with an adjustment for every one. A plain `--top 100000` took 0.4 s and 22 MB. Up to that limit, `rank` holds nothing for each of the job's clips. Its memory goes by the adjustments, one section's scores, and the pairs of sections.

## How it survives a kill
A step loads the section with the most credit waiting, takes in the parcels that were sent to it, and passes credit along. It then atomically replaces that section's one file, which has its scores, its outgoing parcels and the step's number. That number is the receipt: a parcel has been delivered if its receiver has had a later step than the one that sent it. So there's no log to replay, and nothing to delete.

If a section runs again while a parcel of its own is still pending, that credit moves into the new parcel in the same save. What dead ends hand back travels in the same parcels, as one amount for each section, which that section deals among its clips when it next runs.

## What's proved
Stet's compiler proves these for every input. Each is the proved part of the rules in NOTES.md that have those numbers.
- **The credit adds up (1).** A step gives out exactly the credit that it took in, including division remainders and what dead ends hand back. So kept, waiting and parceled credit always add up to the starting amount.
- **Each parcel arrives once (2).** A step takes in each pending parcel to or from its section once, and only those stop being pending. A delivered parcel never becomes pending again.
- **Credit goes to the right clips (1, 2).** A clip gets just what was sent or dealt to it. It keeps its percentage, and each link takes its exact share to its own target. A dead end hands back the rest, or keeps that too under `keep`. Credit that hasn't settled at a clip is saved for that same clip.
- **Dealing follows the weights (1, 2, 9).** Each clip or section gets its weight's part, rounded so that nothing is left over, and one that weighs 0 gets nothing. A section is sent just its part of what was handed back, plus any earlier part from the same sender that hasn't arrived yet.
- **Unreached clips get nothing (9).** If some clips have no credit, and no other clip in a section links to them, passing on that section's credit gives them none.
- **Passing credit on always settles some (8).** If credit is waiting at a section's clips, passing it on raises their total score. That a step does pass it on, and for how long, is only tested.
- **A certain line stays true (3).** A step never lowers a score. A line is `certain` exactly when its gap to the next clip exceeds the unsettled credit, and every clip with a lower score would still be lower if it kept all of that credit. After any later step, the clips down to that line are still above all the others, so long as any adjustments stay the same. This holds with `--top` too. It rests on the sort, and it's only tested that the sort puts the lines in order and finds the clip after the last one.
- **Adjustments do what they say (11, 12).** They drop just the clips at 0, and give each of the others its percentage, rounded down. Applying them fails just when a score is too large, and changes nothing if every clip is at 100. The ranking that a run saves is never adjusted.
- **The top of a ranking writes nothing (14).** With `--top` up to 100,000, `rank` only opens, locks and reads files, once it has opened the job's folder.
- **A step is one save (4).** It changes the disk by one durable save of its own section's file, and in no other way.
- **The richest section goes next (5).** A step works on the section with the most credit waiting, or on the first of those that tie.
- **A saved step reads back as written (6),** if its bytes are unchanged and can be read. A job doesn't open if a section's file has another job's id. Nor does it if a section's file has been swapped for an older copy, so long as the latest step's file is still there.
- **Memory is bounded in two places (6, 7).** While a sort takes in its input, it holds at most one batch. And the size that ends each file, which may be damaged, never causes a read of over 64 KB until those bytes have matched their checksum. That a batch, or anything else, fits in memory is only tested.

### Where the proofs stop
- They're about one step at a time. That the next step or command finds the file that this one saved rests on the file system, and is only tested.
- They start from what `init` saved. Of `init` itself, only two things are proved: the arithmetic of dealing, and that each link keeps its target and its TIMES when a section is put together.
- They cover the scores that go into a ranking and each line's label, but not the ranking as a whole. That it shows every remaining clip once, with its score, in order and under the right heading, is only tested. So is all else that `rank` and `status` print.
- They don't cover opening, locking or tidying a job, the sort's file, or saving ranking.tsv. So it's only tested that those leave the sections alone, and that `rank` and `status` change nothing in the job.
- They don't rule out a crash, a long wait for a lock, or a step that refuses a sound job.

## What's checked as it runs
Whatever is read from the graph or a section has to match its checksum. That's a CRC-32C, so it catches accidents and not forgery. Whenever a job is opened, its sections have to be its own, be from one moment, and add up to the starting amount.

Each parcel has to hold the amount that its sender listed, and name only clips that its section knows. A section's scores have to be for its own clips, its clips have to be in order, and it needs some weight if it's dealt credit. An overflow or a bad index stops the program, and doesn't give a wrong answer.

## What's only tested
Besides what's named above, these have tests and no proof:
- The links and the seeds are imported correctly, the ranking's order and text are right, and a job ends. The tests compare jobs with a plain model, and the final scores with a floating-point one.
- The adjustments are read as written, and nothing goes to standard output if they're refused or a score is too large.
- Over a whole job, a clip that no weight reaches scores 0.
- A save is atomic, and a job resumes from it. Kills, power cuts and disk faults are simulated at each file operation, and the built program is killed at random times.
- Each import gets its own id, and jobs from earlier releases resume with the same answers.
- `--top` gives the start of the whole ranking, in memory that doesn't grow with the clips. A longer ranking that can't write says so.
- A repeated option is refused, and so is one pipe for both of `init`'s inputs.
- Commands can run at once, and `rank` doesn't hold up a run. A command stays with its job if the folder is moved, and a signal stops a run cleanly.
- Damaged and lost files are reported, in about the usual amount of memory.
- An import of 20 million links, or of 15 million lines of seeds, takes less than 200 MB.

## Working on it
`stet prove` checks the proofs, and `stet test --scripts` runs all the tests. NOTES.md has the rules that a change has to keep.

The program starts in src/main.stet. From there, importer.stet makes a job, runner.stet takes its steps, and ranking.stet ranks it, with the rule for `certain` in certainty.stet. The tests in src/tests/ run whole commands on a simulated machine, with a file for each group of rules. The scripts in test/ try the built program.

src/flow.stet, src/model.tests, the spec functions and the scripts' own arithmetic restate the rules in order to check the code, so keep them independent of it.
