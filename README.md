# resurvey

When a site is surveyed again after decades, many of the names have changed, and some records were never
identified to species. This command compares the old list with the new one through a table of names, and gives
firm limits on how many species were lost and gained. It also lists the certain survivors, the records with no
possible counterpart, and the apparent changes that naming alone could explain.

The limits are only firm if three things are true:
- Every record is rightly identified.
- The table is right.
- A broad record beside a listed member is never another species. So a list that has both "Carex sp." and
  "Carex flacca" is taken to have just one sedge.

Given what each record could mean, the limits are [proved](#whats-proved-and-whats-tested) to cover every way
of reading the two lists. Reading the files, recognizing the names in them and printing are only tested. Before
you rely on an answer, read [what it can't do](#what-it-cant-do).

## An example
You supply three CSV files. The old list, [example/1976.csv](example/1976.csv), has a row for each record,
under the name that its surveyor used. These are some of its rows:

    name,could be,notes
    Briza media,,
    Carex glauca,,
    Carex sp.,,not in fruit
    Festuca ovina,,
    Galium mollugo,Galium album,voucher checked in 2026

The new list, [example/2026.csv](example/2026.csv), has the same form. Only the `name` column is needed:

    name
    Carex flacca
    Carex hirta
    Festuca filiformis

The table, [example/names.csv](example/names.csv), says what each name is today:

    name,relation,target
    Carex,group,
    Festuca ovina,species,
    Festuca filiformis,species,
    Festuca ovina,split,Festuca filiformis
    Carex flacca,species,
    Carex glauca,synonym,Carex flacca

From the top of this project, build the command and give it the three files:

    stet build -o tmp/resurvey
    tmp/resurvey example/1976.csv example/2026.csv example/names.csv

The report begins like this, and [example/report.txt](example/report.txt) has all of it.

    Species lost               2 to 4
    Species gained             3 to 5
    Species that survived      5 to 7
    Species in the old survey  9 to 10     (11 records)
    Species in the new survey  exactly 10  (10 records)

### Reading the answer
"2 to 4" means that at least two species were lost, and at most four, whatever the ambiguous records were. *Briza
media* and *Orchis morio* are certainly gone. The old "Euphrasia sp." may or may not be the new *Euphrasia
nemorosa*. *Festuca ovina* has since been split, so the old record may have been only the part that was found
again, or may have covered one that wasn't.

The sections after the counts show which records are behind them.

| Section | What it lists |
|-|-|
| Certain survivors | These species are in both surveys, and are given their modern names. |
| Old or new records with no possible counterpart | Nothing in the other list could be the same species as these. |
| Apparent losses or gains that naming alone could explain | Each of these "is", or "could be", a record with another name in the other list. |
| Names in both lists that may not be the same species | These names are too broad or ambiguous to show that a species survived. |
| Broad records that add no species | Each of these is accounted for by a member of its group in its own list. |
| Counted as changes, since only those broad records could match them | These rest on the third assumption above. The new *Carex hirta* is a gain only because the old "Carex sp." is taken to add nothing to *Carex glauca*. |
| What the ambiguous records could mean | These records could be more than one species. Narrowing them may narrow the limits. |

### Options and exit codes
- `--csv` prints a row about each record in place of the report, with no list cut short. Its verdict
  `outmatched` is the report's "counted as changes".
- `--field-names` reads [names as surveyors write them](#names-as-surveyors-write-them), such as "Briza media
  L." and "Carex cf. panicea".
- `--leave-out Bryophyta` [leaves out a group](#leaving-out-a-group), such as one that only one survey recorded.

The exit code is 1 if a file has to be mended (each problem is printed with its line), 2 if a file can't
be read or the command line is wrong, and 3 if the output couldn't be written.

## The files
All three are UTF-8 CSV with a header row, separated by commas, semicolons or tabs. Other columns are
ignored, and so are case and extra spaces in names.

**A list** has a `name` column, and every row means that it was found. Repeated rows are one record. Write a
broad identification as `Carex sp.`, `Poaceae indet.` or just `Carex`. If a voucher or a note narrows a record,
put the modern names that are left in a `could be` column, with `;` between them.

**The table** has the columns `name`, `relation` and `target`, and has to explain every name.

| Row | Meaning |
|-|-|
| `Briza media,species,Poaceae` | A modern species, with a group that it's in, if you like |
| `Festuca,group,Poaceae` | A modern group of any rank, likewise. Repeat either row for more groups |
| `Orchis morio,synonym,Anacamptis morio` | Another name for the same species or group |
| `Rhinanthus stenophyllus,merged,Rhinanthus minor` | It's now part of the target |
| `Festuca ovina,split,Festuca filiformis` | One row for each part. A name that's still modern is one of its own parts |
| `Festuca ovina,absent,` | This species was at the site in neither survey, which may settle a split |
| `Briza,complete,` | The table has every direct member of this group that could be at the site. Without this row, a group may have others |

### Which groups a name is in
A name is in the group that its first word names, if there is one. So *Rubus fruticosus* agg. is in
*Rubus*, and an old *Orchis* sp. could be *Anacamptis morio*. A new one could only if its list records
"Orchis morio". A modern group stays out of its first word's if the rows make them the same, or put that
one inside it, as `Festuca,group,Festuca s.l.` does. Any loop that's left is refused. A name whose first
word is "×" or "x" is likewise in the group that its second word names, with or without that sign.

If a list names a species, in any form, the synonyms of it that this list doesn't use don't put it in their
genera, for that list. So an old *Orchis* sp. adds nothing beside "Orchis morio", but is a second species
beside "Anacamptis morio", and `could be` can't make it that one. Only `synonym` rows count, chained or not.
Modern members, merged and split names, and a group's synonyms stay in their genera.

Nothing else is inferred, so give each genus its family. A family is a group whose modern name ends in
"aceae" or "idae". If either list has a record of one, a warning on standard error gives the first word
of each species that a record could mean and that's in no family, or of its group if it's unlisted. The
answer and the exit code are the same.

### Quotes and semicolons
A quoted cell can run over several lines. It's refused if its opening quote is followed, spaces aside, by
the separator or the line's end, since that may be a ditto mark (`"`), which would swallow rows.

If a list is separated by semicolons, a `could be` cell with several names needs quotes. So in such a list, a
row with a `could be` cell is refused if the next cell is in an ignored column, and names something that the
record could mean and `could be` leaves out, such as a wider group. A note that's just such a name, even a
family's, has to be reworded.

## How records are counted
- A split name stands for one or more of its parts. If the name is still in use, the old list means
  it in the wide sense and the new list in the narrow one.
- If a split name is out of use and its parts lead to a group, it could be any number of species. So a
  record of it, or of a synonym or merged name of it, is refused unless it can only be one species. List
  species as its parts, or write `Rubus fruticosus indet.` to count it as one. A name of one word, or one
  with an ending such as "sp.", is never refused for this, and nor is a modern group. Those are broad
  records, and what's proved below of counting a split name doesn't apply to them.
- A broad record adds nothing if its own list has a member of the group. Otherwise it stands for one
  species, which may be one that the table doesn't list. A member in the other list is only a possible match,
  so an old *Carex* sp. and a new *Carex nigra* give 0 to 1 lost.
- The limits are the least and the most over every way of reading the two lists. Each apparent change
  could be due to naming, but perhaps not all at once, and the limits allow for that.

## Names as surveyors write them
With `--field-names`, a name in a list that isn't understood without it is read by these rules, or else
refused. The option doesn't affect the table or `could be` cells. A *species name* is one in the table, modern
or former, that isn't broad. Markers such as "agg." match in any case.

**Authorities** are dropped first, and what's left is looked up before the forms below are tried. An
authority follows a species' or subspecies' epithet. Brackets aside, its first word begins with a capital,
and each later one with a capital or a digit, or is "&", "et", "al.", "ex", "f.", "de", "van" or "von".
It never includes "?", "/", "auct.", "non", "sensu", a marker, "×", or "X" as a word. "subsp.", "ssp.",
"var." and "cf." are found however they're spaced, so "Poa pratensis L.subsp.angustifolia" and "SALIX CAPREA
X CINEREA" are refused unless the table has them.

If the table also has the remaining name followed by an authority, "auct.", "auctt.", "non" or "sensu
Reichard", the name was reused, and is refused. That's so whatever note comes next, such as "nom. illeg." or
"in Sm.". But a row with "sensu lato", or that goes on to a marker or a hybrid sign, isn't a reuse.

| A species name, written as | Means |
|-|-|
| `Festuca ovina agg.` or `s.l.` | What the name means in the old list, in either list. It's refused unless the name is split, or is a synonym or merged name of one that is |
| `Festuca ovina s.str.` | What the plain name means in its own list. That settles no split, which may be later than the survey |
| `Poa annua subsp. reptans`, `ssp.` or `var.` | Its own row in the table, where "ssp." and "subsp." are the same. With no row, what the species name means in the old list, in either list, unless it's refused as below |
| `Agrostis capillaris/vinealis` | One or more of all that those names mean in its list |
| `Carex cf. flacca`, `cf. Carex flacca` or `Carex flacca?` | Either the species name or "Carex sp.". The table has to explain both |

A subspecies or variety with no row of its own is refused if the table has one with the same epithet, under
that species or a synonym of it, whatever its rank and authorities, that could mean a species that the record
otherwise couldn't. The message gives the table's name.

A name can have only one of these forms, and is then a name of its own, with no note such as "(split)". A
`could be` cell narrows any of them, and a former name in any of them keeps its genus in the new list. A
record is shown, and repeats are found, by its name without authorities.

The limits cover both ways of reading each doubt, independently. So beside *Carex nigra*, "Carex cf.
flacca" may or may not be a second species. It accounts for a broad record only if it would both ways.
Unless it's a certain survivor or has no possible counterpart, its verdict is `doubtful`, and it's listed
under "Doubtful records".

## Leaving out a group
`--leave-out NAME` may be given more than once. NAME is any group or species in the table, and is read as in
a `could be` cell: in its modern sense, whatever its case. If the table doesn't have it, the exit code is 2.

A record in either list is left out if all that it could mean, after any narrowing, is within those names
taken together. The others stay in, and only they are counted in "(11 records)". The report ends with a
section "Left out". In `--csv` such a record keeps its row, with the verdict `left out`. Both lists are
still checked in full, and the warning about families is the same.

The records that stay in are compared with each other. But one of them may be the same species as a
left-out record, as "Bryophyta indet." may if only *Sphagnum* is left out. So that this makes up no loss or
gain:
- No species that a left-out record could mean is counted in that record's list. So beside a left-out *Festuca
  filiformis*, an old *Festuca ovina* that was split is 0 to 1 species, and not 1 to 2.
- A left-out record still accounts for a broad one in its list.
- It can still be the counterpart of a record in the other list, which is then neither a change nor a
  survivor. So an old *Carex* sp. and a new, left-out *Carex nigra* give 0 to 1 lost, and none that survived.

So a record that stays in has the verdict that it has without the option. A left-out record is only named
beside it if those that stay in don't explain the verdict.

[NOTES.md](NOTES.md) has the finer points of all these rules.

## What it can't do
Unless it says that something is refused, each of these can give an answer that looks firm and is wrong, with
no warning.

### Slips in the files
- A name can slip out of `could be` after a comma. Under `name,could be,notes`, the row `Carex sp.,Carex flacca,
  Carex nigra` is read as exactly *Carex flacca*, with a note.
- Between semicolons only the next cell is checked for such a slip, and only if all of it is a name that the
  table explains. So a misspelt second name, or a third one, is still lost.
- A split's part can slip into the table's notes in the same way, as *Festuca lemanii* does in `Festuca
  ovina,split,Festuca filiformis, Festuca lemanii`. Give each part its own row.
- A misspelt `could be` title, such as `couldbe` or `could be?`, is an ignored column, so nothing is narrowed.
- A ditto mark isn't caught if other text follows it, as in `" but wetter`, or if two are in the same row. It
  then swallows the rows up to the next quote.

### Gaps in the table
- A missing link makes a certain loss and gain. An old "Poales indet." can't be a new *Briza media* unless a row
  puts Poaceae in Poales. Likewise `--leave-out Bryophyta` keeps *Sphagnum* in if nothing links the two.
- Only a missing family brings a warning. There's none for a genus that's in the wrong family, for a missing link
  to a tribe, an order or "Poaceae s.l.", or for a family that's only named in a `could be` cell.
- The table has no dates. If a list doesn't name a species, any synonym of it still puts it in an old genus, even
  if that name came after the survey.
- A list that's brought up to date loses the surveyor's names. If both lists have "Orchis sp." and "Orchis
  morio", writing "Anacamptis morio" in the new one, or in both, makes a gain of the *Orchis* sp.

### With `--field-names`
- A capitalized remark passes for an authority, and is dropped. So "Carex flacca Doubtful", "CAREX FLACCA OR
  NIGRA", "Festuca ovina Agg" with no full stop and "Festuca ovina S. L." with a space are read as the plain
  names. Lists in capitals are most at risk. Put remarks in a column of their own.
- A subspecies or another parent passes for one too, if it has a capital and no marker that's recognized. "POA
  PRATENSIS ANGUSTIFOLIA", "POA PRATENSIS VAR ANGUSTIFOLIA" and "SALIX CAPREA XCINEREA" are their first two words.
- Authorities aren't compared. A name that was reused is only noticed if the table has both uses, and
  a note with no authority before it, as in "Juncus sylvaticus p.p.", doesn't count as one.
- Any words after the table's authority pass for a note, so a row for "Poa annua L. f. reptans" gets "Poa annua
  L." refused.
- A subspecies with no row is taken to be one of its species' parts. If it's now some other species, it
  needs a row, or a split of its species, to say so. A row isn't noticed if its epithet is spelled another
  way, as "apennina" is for "apenninum", or if it's under a name that's merged or split and not a synonym.
- "Festuca ovina s.l." doesn't use the table's rows for "Festuca ovina agg.", even if those are wider.
- A pair of hybrids is misread. "Salix caprea × cinerea/aurita" can mean *Salix aurita*, and can't mean *Salix
  caprea × aurita*.
- "Carex L.", "Carex sp. A" and "Carex sp. 1" are refused, and so are other markers, such as "aff.".
- If the table has rows for "Carex sp." itself that leave out a doubted species, that record is refused
  beside another that could be the species, other than a broad record that could mean more than it does.

### With `--leave-out`
- Leaving out isn't the same as deleting the rows. With *Carex nigra* left out, an old *Carex flacca* against a
  new "Carex nigra" and "Carex sp." is exactly 1 lost, where deleting that row gives 0 to 1.
- The counts needn't add up. A species that may match a left-out record can be in its own list's total, and be
  neither a change nor a survivor.
- A species within the names can still be counted, if no left-out record could be that species. With *Picea
  abies* left out, a lone "Picea sp." or "Picea cf. abies" is exactly 1 species.
- A lone "Sphagnum spp." is refused even with `--leave-out Sphagnum`, though it wouldn't be counted.

### Large or tangled surveys
- If so many ambiguous records overlap that over 500,000 possibilities are open at once, the run is refused with
  exit code 1, and names some records to narrow. It never prints approximate limits.
- A small survey can be refused in that way, if synonyms link many of its genera. An "sp." or a "cf." for each of
  20 such genera can be enough, and the order of the rows may decide it. Leaving those genera out doesn't help.
- Short of that there's no limit on time, and a large table can take minutes.

## What's proved, and what's tested
The proofs are about runs that give an answer. That good input gets one is only tested.

**Proved of the table,** starting from its parsed rows:
- A synonym or a merged name could mean exactly what its target could, in either survey.
- A modern species could mean itself, unless an `absent` row names it or a synonym of it. It could mean
  nothing else in the new survey, or in the old one unless a row splits it. So the old and the new name
  of a species that was only renamed mean that one species.
- In the old survey, a split name could mean all that each of its parts could.
- A modern group could mean an unlisted species, unless a `complete` row names it or a synonym of it.
- A name could mean just the species that it leads to through renamings, splits and a group's members.
- All of that still holds when a former name in the new list widens its genus there, as "Orchis morio"
  does *Orchis*. Widening never rules a species out.
- It also holds when a list's unused synonyms leave their genera. Given the names that the list uses, only
  other synonyms can leave, and nothing else in the table changes. Finding those names, and that the right
  synonyms do leave, is only tested.

**Proved of a list,** starting from its parsed rows:
- Every row has a record or repeats a row that has one, and every record comes from a row.
- A name that's in the table, or is a group there with an ending such as "sp.", is read as that, with or
  without `--field-names`. Without the option, no record has any other name.
- A record could mean all that its name could, except what its own `could be` cell leaves out. If both
  the name and that cell allow for an unlisted species, so does the record.
- Once a field name has been recognized as a pair, a doubt or another of the forms above, it means what
  this page says of that form.

**Proved of the comparison,** given what each record could mean. A *reading* of a list is a set of species
that it could stand for, by [the rules above](#how-records-are-counted). So no limit allows for a
misidentification, or for one "Carex sp." having been two species. A list is *certain* of a species if one of
its records can mean nothing else.
- The limits are firm and tight. However the two lists are read, each count is within its limits, and
  some reading reaches each limit.
- The limits are exactly the widest that come of reading each doubtful record either as its doubted
  species, or as a broad record of all that it could mean.
- Nothing is counted as lost if the new list is certain of every species that the old one could mean.
  The same goes for gains.
- Adding a broad record that isn't doubtful changes no limit, if another record in its list can only mean
  members of that group. With `--leave-out` that's not so of a left-out one, which can lower the limits.
- An old split name can be read as any choice of its parts, and the limits allow for each choice, unless
  an old record can only mean parts that weren't chosen.
- A split leaves the old total a range if it has a part that the old list isn't certain of, and that no
  left-out record, and no old broad or doubtful one, could mean. If the new list is certain of that part,
  the gains and the survivors are ranges too. If it isn't, the losses are.
- The limits are worked out with two unlisted species for each group, and allowing a third changes none.
  That assumes that only broad records could mean those two, and that no record and no `--leave-out`
  tells them apart, which is only tested.

**Proved of the verdicts,** likewise. Here "the other list" includes its left-out records.
- A record is a certain survivor just when it can only be one species, and the other list is certain of it.
- One with no possible counterpart shares no species with any reading of the other list. Nor does one
  that's "counted as a change" (`outmatched`).
- A possible match shares a species with some reading of the other list.
- A record that's accounted for has another in its list that can only mean members of its group.
- Only a doubtful record has the verdict `doubtful`, and it always does unless it's a certain survivor, has
  no possible counterpart or is left out.

**Proved of leaving out,** given what each name and record could mean:
- The species to leave out are just those that the names mean today, and a name that isn't in the table
  is refused.
- Every record has a verdict, which is `left out` just when all that it could mean is among those species.
- A species is only counted for a list, in its total or as a loss, a gain or a survivor, if a record that
  stays in there could mean it, and no left-out record there could.
- Any species outside those names counts just as it does without the option.
- No limit is higher than it is without the option.

**Only tested:**
- Reading CSV, matching names whatever their case, recognizing an ending such as "sp.", and telling when
  one row repeats another. The proofs above take these as given.
- Refusing a faulty table, an uncountable "spp." or split, a ditto mark, or names that need quotes.
- Dropping authorities, recognizing a field name's form and the names in it, and refusing a reused name, a
  subspecies that the table spells otherwise or a form that the table doesn't explain. Drawn names try markers,
  hybrid signs, authorities and notes in many places and spacings.
- That if both lists name a species, adding a synonym of it that neither uses changes no limit.
- That a hybrid sign before a genus changes nothing, on drawn tables and lists.
- That a doubt's broad reading gives the same limits as writing "Carex sp.", in a list that still counts as
  naming the doubted species.
- That lists which are accepted without `--field-names` get the same whole answer with it.
- The warning about families.
- That leaving out gives the same limits and verdicts as deleting those records, unless one that stays in
  could be the same species as one of them. Also when a left-out record is named beside another.
- Which members a group has, which names are broad, which species a former name adds to its genus, and
  that an `absent` or `complete` row takes effect. These are compared with a separate model on randomly
  drawn tables.
- Passing the files' contents from each stage to the next, and printing. On drawn tables and lists, with
  and without field names and names to leave out, the printed limits, every section of the report, every
  row of `--csv` and the lines that are refused are compared with that model, which tries every reading.
  It follows this page and NOTES.md, so it can't show that they read the spec rightly.

**Checked at run time:** indexes, overflow and the limit on open possibilities. It isn't proved that a
run never panics, or that it ends.

## Changing the program
`stet test --scripts` runs the tests, and `stet prove` proves the claims. [NOTES.md](NOTES.md) has the rules
that must always hold.

[src/main.stet](src/main.stet) calls the stages in order: `taxonomy` reads the table, `survey` reads each list,
`comparison` finds the limits and verdicts, and `report` or `listing` prints them.

| Tests | What they try |
|-|-|
| [src/rules/](src/rules) | Each file has the worked cases of one rule, as whole runs of the command. |
| [src/comparison.tests](src/comparison.tests) | These try the rules on generated lists, mostly as two runs that have to agree. |
| [src/drawn_runs.tests](src/drawn_runs.tests) | These compare whole runs on drawn input with the slow model in src/model.tests. |
| Other .tests files in src/ | Each tries the module of the same name, or holds helpers if there's no such module. |
| [test/](test) | These scripts run the built command on the example and on large floras. |
