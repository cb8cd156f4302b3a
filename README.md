# scores

Ranks video clips by passing integer credit along the links between them. Each clip keeps part of the credit that reaches it, which is its score, and passes the rest to the clips that are watched next. The graph stays on disk, and the job can be killed at any time without creating or losing any credit.

Build it on Linux with `stet release -o out/scores`, and put out/ on your PATH.

    printf '1 2 3\n1 3\n2 1\n3 1\n4 2\n' > links.txt
    scores init job links.txt --credit 1000 --section-size 4
    scores run job --until 200
    cat job/ranking.tsv

prints

    # step 9
    # start 4000
    # unsettled 107
    # rank	clip	score	above-next
    1	1	1801	certain
    2	2	1426	certain
    3	3	516	certain
    4	4	150	-

`certain` means that the gap to the next clip exceeds all the unsettled credit, so finishing the job can't change which clips are above that gap. Otherwise it's `uncertain`. That's about this job's whole-number scores. Rounding favors a clip that has many links for its credit, so keep `--credit` far above any clip's number of links.

To rank for one topic, or by views, give the clips weights. Credit then starts at those clips, and a dead end (a clip with no links) hands back to them what it doesn't keep. This adds a dead end, clip 5, to the links above, and ranks from clips 1 and 3:

    printf '3 5\n' >> links.txt
    printf '1 3\n3\n' > seeds.txt
    scores init topic links.txt --seeds seeds.txt --credit 1000
    scores run topic
    cat topic/ranking.tsv

prints

    # step 7
    # start 5000
    # unsettled 0
    # rank	clip	score	above-next
    1	1	2375	certain
    2	2	1518	certain
    3	3	773	certain
    4	5	334	certain
    5	4	0	-

Clip 4 scores 0, since it has no weight and no link leads to it.

To promote, demote or leave out clips in one ranking, give them percentages. That changes nothing in the job. This leaves out the topic's own seeds, halves clip 2 and promotes clip 5:

    printf '1 0\n3 0\n2 50\n5 250\n' > adjust.txt
    scores rank topic --adjust adjust.txt

prints

    # step 7
    # start 5000
    # unsettled 0
    # rank	clip	score	above-next
    1	5	835	certain
    2	2	759	certain
    3	4	0	-

The order, `--top` and the last column go by the adjusted scores of the clips that remain, and the heading stays as it was. A promoted clip can gain more than the unsettled credit, so a line is only `certain` if, besides the gap, every clip below it would still be lower after keeping all of that credit. That includes the clips that `--top` cuts off. So `certain` on line N always means that the top N is settled, under those adjustments.

| Command | What it does |
|-|-|
| `init JOB LINKS` | Makes a job in a new or empty folder. `--credit` is the starting credit for each clip (1000000000), `--keep` the percentage that a clip keeps (15), and `--section-size` the number of clips and links to load at a time (1000000). `--seeds FILE` deals the starting credit by weight. With `--dead-ends return`, the default, a dead end keeps its percentage and the rest is dealt by weight too. With `keep`, it keeps all that reaches it, as in jobs from earlier releases. |
| `run JOB` | Starts or resumes the job, and saves JOB/ranking.tsv when it stops. That's when all credit has settled, when at most `--until N` is unsettled, after `--steps N`, or at SIGINT or SIGTERM. |
| `rank JOB` | Prints the ranking so far, or its `--top N`, even during a run. `--adjust FILE` promotes, demotes or leaves out clips. With `--top` up to 100,000, it needs no room or permission to write. A longer ranking of over 2^20 clips sorts through a file in JOB, and fails if it can't. |
| `status JOB` | Prints the credit that's kept, waiting and parceled, even during a run. |

LINKS is a file, or `-` for standard input. Each line is `CLIP NEXT TIMES`, `CLIP NEXT` (once) or just `CLIP`, in any order. Clips are numbers from 0 to 2^63 - 1. Repeated links add up, and blank lines and those that start with `#` are skipped.

The seeds are a file too, or `-` if LINKS isn't, and only `init` reads them. One ordinary file can be both, but one pipe can't, under any names. Each line is `CLIP WEIGHT` or just `CLIP` (weight 1), with order, repeats and comments as in LINKS. The weights have to add up to between 1 and 2^63 - 1. An unlisted clip weighs 0, and a clip that's only in the seeds joins the job. Without seeds, every clip weighs 1.

The adjustments are a file or `-`. Each line is `CLIP PERCENT`, with PERCENT from 0 to 1000, and comments as in LINKS. A clip's score is shown as score × PERCENT ÷ 100, rounded down, and one above 2^63 - 1 is refused. A clip at 0 is left out, and an unlisted one is at 100. If a clip is listed twice, the later line wins, and one that isn't in the job is ignored.

The exit code is 1 for a failure, 2 for a wrong command line, and 3 for a damaged job. A command line is wrong if it gives any option twice, or one pipe as both LINKS and the seeds.

## How it survives a kill
A step loads the section with the most credit waiting, absorbs its parcels, and passes credit along. It commits by atomically replacing that section's one file, which has its scores, its outgoing parcels and the step's number. That number is the receipt: a parcel has been delivered if its receiver has had a later step than the one that sent it. So there's no log to replay, and nothing to delete. If a section runs again while a parcel of its own is still pending, that credit moves into the new parcel in the same commit. What dead ends hand back travels in the same parcels, as one amount for each section, which that section deals among its clips when it next runs.

## Size
With 10 million clips and 100 million links, `init` took 38 s and 120 MB of memory, a step 50 ms and 80 MB, and the job's folder 2 GB. A seed for every clip made `init` take half as long again, and a step 80 ms and 100 MB. Under `--dead-ends keep`, a tenth of that graph settles completely in 26 s. Handing credit back takes more steps.

Besides one section, a run holds about 70 bytes for each pair of sections that a parcel joins, and each step looks through them. Under `return`, every section with a dead end sends a parcel to every section with weight, so 1,000 sections can take 76 MB, and 24 ms a step. Raise `--section-size` if there would be more than that. Small sections are slow in any case: under `keep`, 3 million links settle in 6 s as 4 sections, and in a minute as 330.

The links and the seeds may be larger than memory, but one clip's links have to fit (12 million take 600 MB), and so does one line of either file. The adjustments have to fit too. Ranking 10 million clips took 1 s and 50 MB, and 7 s and 550 MB with an adjustment for every one. A plain `--top 100000` took 0.4 s and 22 MB. Up to that limit, `rank` holds nothing for each of the job's clips: its memory goes by the adjustments, one section's scores, and the pairs of sections, as a run's does.

## What's proved
Each item is the proved part of the rules in NOTES.md that have those numbers. The *ledger* is the job's account of where its credit is. In a *sweep*, each of a section's clips takes a turn at passing credit on.
- **Credit (1).** A step gives out exactly the credit that it took in, including division remainders and what dead ends hand back. So the ledger's kept, waiting and parceled credit always add up to the starting amount.
- **Parcels (2).** A step reads each of its section's pending parcels once, and its commit ends just those. A delivered parcel never becomes pending again.
- **Each clip's credit (1, 2).** A clip gets just what the parcels have for it, and its part of what was dealt to its section. At its turn, it keeps its percentage, and each link takes its exact share to its own target. A dead end hands back the rest, or keeps that too under `keep`. Credit that hasn't settled at a clip is saved for that same clip, in a parcel to its section. src/flow.stet has the rule.
- **Dealing (1, 2, 9).** When credit is dealt by weight, the first k receivers together get their weight's part, rounded down. Nothing is left over, and one that weighs 0 gets nothing. A step sends each section just its part of what was handed back, plus any earlier part from the same sender that hasn't arrived yet.
- **Unreached clips (9).** Sweeps give nothing to a group of clips that have no credit, if no other clip in the section links to them.
- **Settling (8).** If credit is waiting at a section's clips, sweeping them raises their total score. That a step does sweep them, and for how long, is only tested.
- **Certain orders (3).** A step never lowers a clip's score. A line is labeled `certain` exactly when its gap to the next clip exceeds the unsettled credit, and every clip with a lower score would still be lower if it kept all of that credit. This holds with `--top` too. After any later step, the clips down to that line are all still above all the others, so long as any adjustments stay the same. Both rest on the sort, and it's only tested that it puts the lines in order and finds the clip after the last one.
- **Adjusting (11, 12).** Adjusting a section's scores drops just the clips at 0, and gives each of the others its percentage, rounded down. It fails just when a score is too large, and changes nothing if every clip is at 100. A run's saved ranking has no adjustments.
- **The top of a ranking (14).** With `--top` up to 100,000, `rank` only opens, locks and reads files, once it has opened the job's folder.
- **Saving (4).** A step changes the disk by one durable save of its own section's file, and in no other way.
- **The next section (5).** A step works on the section with the most credit waiting, or on the first of those that tie.
- **Files (6).** The bytes that a step saves hold its scores, its parcels and their summary. If they're unchanged and can be read, they read back as written. A job doesn't open if a section's file has another job's id. Nor does it if a section's file has been swapped for an older copy, so long as the latest step's file is still there.
- **Memory (7).** While a sort takes in rows, it holds at most one batch of them. The size at the end of a file may be damaged, so no more than 64 KB is read at once on its word until those bytes have matched their checksum. That a batch, or anything else, fits in memory is only tested.

### Where the proofs stop
- They're about one step at a time. That the next step or command finds the file that this one saved rests on the file system, and is only tested.
- They start from what the import saved: the graph, its sections, the weights, the options and the starting credit. Of the import, only two things are proved: the arithmetic of dealing, and that numbering a section's clips keeps each link's target and TIMES.
- They cover the scores that go into a ranking and each line's label, but not the ranking as a whole. That it shows every remaining clip once, with its score, in order and under the right heading, is only tested. So is all else that `rank` and `status` print.
- They don't cover opening, locking or tidying a job, the sort's file, or saving ranking.tsv. So it's only tested that those leave the sections alone, and that `rank` and `status` change nothing in the job.
- They don't rule out a panic, a long wait for a lock, or a step that refuses a sound job.

## What's checked at run time
Every block that's read has to match its checksum, which is a CRC-32C, so it catches accidents and not forgery. Each parcel has to hold the amount that its sender listed, and name only clips that its section knows. A section's scores have to be for its own clips, and its clips in order. A section that's dealt credit has to have some weight. Whenever a job is opened, its sections have to be its own, be from one moment, and add up to the starting amount. Overflows and indexes are guarded.

## What's only tested
Besides what's named above:
- That the import, with its seeds, and the ranking's order and text are right, and that a job ends. These are compared with a plain model, and the final scores with a floating-point one.
- That the adjustments' file is read as written, and that nothing goes to standard output if it's refused or a score is too large.
- That over a whole job, a clip that no weight reaches scores 0.
- That a save is atomic, and that a job resumes from it. Kills, power cuts and disk faults are simulated at each file operation, and the built program is killed at random times.
- That each import gets its own id, and that jobs from earlier releases resume, with the same answers.
- That `--top` gives the start of the whole ranking, in memory that doesn't grow with the clips, and what a longer ranking says if it can't write.
- That a repeated option is refused, and so is one pipe for both of `init`'s inputs.
- That a command stays with its job if the folder is moved, and that `rank` doesn't hold up a run.
- Commands that run at once, signals, the reports of damaged or lost files and the memory that they take, and memory on 20 million links and on 15 million lines of seeds.
