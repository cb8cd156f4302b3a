#!/bin/sh
# Runs the built program, $PROGRAM, on README.md's examples and a pipe. It starts in an empty folder.
set -eu

printf '1 2 3\n1 3\n2 1\n3 1\n4 2\n' > links.txt
"$PROGRAM" init job links.txt --credit 1000 --section-size 4
"$PROGRAM" run job --until 200
tr ' ' '\t' > expected <<END
1 1 1801 certain
2 2 1426 certain
3 3 516 certain
4 4 150 -
END
grep -qx '# unsettled 107' job/ranking.tsv
grep -v '^#' job/ranking.tsv | diff expected -

"$PROGRAM" run job
"$PROGRAM" status job | grep -qx 'kept 4000'
"$PROGRAM" rank job | diff job/ranking.tsv -

printf '3 5\n' >> links.txt
printf '1 3\n3\n' > seeds.txt
"$PROGRAM" init topic links.txt --seeds seeds.txt --credit 1000
"$PROGRAM" run topic
tr ' ' '\t' > expected <<END
1 1 2375 certain
2 2 1518 certain
3 3 773 certain
4 5 334 certain
5 4 0 -
END
"$PROGRAM" rank topic > ranked
grep -qx '# step 7' ranked
grep -v '^#' ranked | diff expected -

printf '1 0\n3 0\n2 50\n5 250\n' > adjust.txt
"$PROGRAM" rank topic --adjust adjust.txt > adjusted
head -n 4 ranked > expected
tr ' ' '\t' >> expected <<END
1 5 835 certain
2 2 759 certain
3 4 0 -
END
diff expected adjusted

# One pipe can't give both the links and the seeds.
for inputs in '- --seeds /dev/stdin' '/dev/stdin --seeds -'; do
  code=0
  printf '1 2\n2 1\n' | "$PROGRAM" init piped $inputs || code=$?
  test "$code" = 2
  test ! -e piped
done
