#!/bin/sh
# Runs the built program, $PROGRAM, on far more than a meadow, and on a table that it has to refuse.
set -eu

# A flora of 100,000 species in 2,000 genera. Each genus has one species that was renamed, one that
# was lost, one that was gained and one that was split, and a broad record that adds nothing.
awk 'BEGIN {
  print "name,relation,target\nPlantae,group" > "table.csv"
  print "name\nPlantae" > "old.csv"
  print "name" > "new.csv"
  for (g = 0; g < 2000; g++) {
    print "G" g ",group,Plantae" > "table.csv"
    for (s = 0; s < 50; s++) print "G" g " s" s ",species" > "table.csv"
    print "Old" g " s0,synonym,G" g " s0\nG" g " s3,split,G" g " s4" > "table.csv"
    print "Old" g " s0\nG" g " s1\nG" g " s3\nG" g " sp." > "old.csv"
    print "G" g " s0\nG" g " s2\nG" g " s4" > "new.csv"
  }
}'
"$PROGRAM" old.csv new.csv table.csv > out
grep -qx 'Species lost  *2000 to 4000' out
grep -qx 'Species gained  *2000 to 4000' out
grep -qx 'Certain survivors (2000)' out

# Half of its genera are left out by name, and then all of it.
"$PROGRAM" old.csv new.csv table.csv $(seq -f '--leave-out=G%g' 0 999) > out
grep -qx 'Species lost  *1000 to 2000' out
grep -qx 'Species in the old survey  *3000 to 4000  *(4,001 records)' out
grep -qx 'Left out (7000)' out
"$PROGRAM" old.csv new.csv table.csv --leave-out Plantae > out
grep -qx 'Species in the old survey  *exactly 0  *(0 records)' out
grep -qx 'Left out (14001)' out

# The same size, between semicolons and with notes. Each genus has an aggregate and a species that has
# left it, and every other one has no family. Both lists are the same.
awk 'BEGIN {
  print "name;relation;target\nPoaceae;group" > "table.csv"
  print "name;could be;notes\nPoaceae indet." > "old.csv"
  for (g = 0; g < 2000; g++) {
    family = g % 2 ? "Poaceae" : ""
    print "G" g ";group;" family "\nG" g " agg.;group" > "table.csv"
    for (s = 0; s < 50; s++) print "G" g " s" s ";species" > "table.csv"
    print "Old" g ";group;" family "\nOld" g " s0;synonym;G" g " s0" > "table.csv"
    print "Old" g " sp.\nOld" g " s0;;\"one,\nby the gate\"" > "old.csv"
    print "G" g " agg.\nG" g " sp.;G" g " s1;G" g " s1" > "old.csv"
  }
}'
"$PROGRAM" old.csv old.csv table.csv > out 2> err
grep -qx 'Species gained  *0 to 2000' out
grep -qx 'Certain survivors (4000)' out
grep -qx 'warning: .* family: G0, G10, G100, .*, Old998' err
test "$(tr ',' '\n' < err | wc -l)" -eq 2001

# The same size, as surveyors write it. Each genus has a survivor, an aggregate and two doubts, and one
# has 400 doubts in each list, which can be read in 2^800 ways. The others can each lose 3 species.
awk 'BEGIN {
  print "name,relation,target\nCarex,group" > "table.csv"
  print "name" > "old.csv"
  print "name" > "new.csv"
  for (s = 0; s < 800; s++) {
    print "Carex s" s ",species" > "table.csv"
    print "Carex cf. s" s " L." > (s % 2 ? "old.csv" : "new.csv")
  }
  for (g = 0; g < 2000; g++) {
    print "G" g ",group\nG" g " s3,split,G" g " s4" > "table.csv"
    for (s = 0; s < 50; s++) print "G" g " s" s ",species" > "table.csv"
    print "G" g " s0 (L.) Sm.\nG" g " cf. s1\nG" g " s2?\nG" g " s3 L. agg." > "old.csv"
    print "G" g " s0 var. alba\nG" g " s1/s4" > "new.csv"
  }
}'
"$PROGRAM" old.csv new.csv table.csv --field-names > out
grep -qx 'Species lost  *0 to 6400' out
grep -qx 'Species in the old survey  *4001 to 10400  *(8,400 records)' out
grep -qx 'Certain survivors (2000)' out
grep -qx 'Doubtful records (4800)' out

# The same size, with a synonym for every species in the next genus, as a flora cites it. Each genus has
# a hybrid, and a subspecies that's now another species.
awk 'BEGIN {
  print "name,relation,target" > "table.csv"
  print "name" > "old.csv"
  print "name" > "varieties.csv"
  for (g = 0; g < 2000; g++) {
    print "G" g ",group\nH" g ",group\n× H" g " h,species" > "table.csv"
    print "G" g " s1 L. subsp. a Sm.,synonym,G" g " s2" > "table.csv"
    for (s = 0; s < 50; s++) {
      print "G" g " s" s ",species" > "table.csv"
      print "H" (g + 1) % 2000 " t" s " (L.) Sm. nom. illeg.,synonym,G" g " s" s > "table.csv"
    }
    print "G" g " s0 L.\nH" g " sp." > "old.csv"
    if (g % 2) print "× H" g " H Sm." > "old.csv"
    print "G" g " s1 var. a" > "varieties.csv"
  }
}'
"$PROGRAM" old.csv old.csv table.csv --field-names > out
grep -qx 'Species in the old survey  *exactly 4000  *(5,000 records)' out
grep -qx 'Species gained  *0 to 1000' out
code=0
"$PROGRAM" old.csv varieties.csv table.csv --field-names > out 2> err || code=$?
test "$code" = 1
test "$(grep -c "could be the table's \"G[0-9]* s1 L. subsp. a Sm.\"" err)" -eq 2000

# Every pair of 30 old names shares a part, so no order keeps the sweep small.
awk 'BEGIN {
  print "name,relation,target" > "table.csv"
  print "name" > "old.csv"
  for (a = 0; a < 30; a++) {
    print "N" a > "old.csv"
    for (b = 0; b < a; b++) {
      part = "P" a "x" b
      print part ",species\nN" a ",split," part "\nN" b ",split," part > "table.csv"
    }
  }
}'
code=0
"$PROGRAM" old.csv old.csv table.csv > out 2> err || code=$?
test "$code" = 1
test ! -s out
grep -q 'too many ambiguous records overlap.* around N[0-9]*, N[0-9]*' err
