# Reviews

## 2027-01-09, of e908812

**Tried,** on the built program: some 70 odd field names; `--leave-out` where a record that stays in overlaps
a left-out one; CR, CR LF, BOM, UTF-16, stray quotes and empty lists; links, pipes, a full disk and its own
`--csv` as input. 2,500 drawn tables and lists gave no panic and no vanished record, the same limits with
the rows shuffled, and the same limits as deleting the left-out rows unless they overlap the others. A
350,000-species flora with 23,000 rows in each list takes under 7 s, and lists of 500,000 repeated rows 2 s.

### Bug: a marker with no space on either side is dropped as an authority
With `--field-names`, an old list of `Poa pratensis L.subsp.angustifolia`, a new list of `Poa angustifolia`
and this table:

    name,relation,target
    Poa,group,
    Poa pratensis,species,
    Poa angustifolia,species,
    Poa pratensis subsp. angustifolia,synonym,Poa angustifolia

- **Right:** a refusal, as `L.subsp. angustifolia` and `L. subsp.angustifolia` each get, or else 0 lost and 0
  gained, as with both spaces. README.md says that an authority never includes a marker, NOTES.md that this
  goes for one "with no space before it", and the spec that a pure renaming is never a loss or a gain.
- **It did:** exactly 1 lost and exactly 1 gained, with exit code 0 and no warning. The record is shown as
  plain "Poa pratensis", and beside a row of that name it vanishes as a repeat.

`L.ssp.angustifolia` and `POA PRATENSIS SUBSP.ANGUSTIFOLIA` do the same. `Poa pratensis L.cf.angustifolia`
loses its doubt, and is a certain survivor beside a new *Poa pratensis*. If *Festuca ovina* was split, a new
`Festuca ovina L.var.tenuifolia` makes an old *Festuca filiformis* a certain loss, where it should be 0 to 1.

### For the owner to decide
These follow README.md or NOTES.md, so they aren't counted as bugs. Each was seen, and all but the last two
give a firm answer that may be wrong, with no warning.

1. **A ditto mark with text after it swallows rows.** Under `name,notes`, the rows `Briza media," but wetter`
   and `Carex flacca,"` are one record. So a *Carex flacca* that's in both lists is exactly 1 gain.
2. **A name can slip out of `could be`.** Under `name,could be,notes`, the row `Carex sp.,Carex flacca, Carex
   nigra` is exactly *Carex flacca*, and a certain loss beside a new *Carex nigra*. Only files with semicolons
   are checked for this, and there a misspelt second name or a third one is still lost.
3. **Whatever begins with a capital passes for an authority,** and not only remarks. `SALIX CAPREA X CINEREA`
   and `Salix caprea L.×cinerea` are plain *Salix caprea*, and so a certain survivor. `POA PRATENSIS
   ANGUSTIFOLIA`, `CAREX FLACCA OR NIGRA` and `Festuca ovina S. L.` are each their first two words. Lists in
   capitals are most at risk.
4. **A subspecies falls back on its species when the table nearly has its row.** `Poa pratensis subsp.
   angustifolia` against *Poa angustifolia* is exactly 1 lost and 1 gained if the synonym row above has
   "(L.) Gaudin" after its name. So is `var. angustifolia`, and so is a subspecies that's written under a
   synonym of its species. Likewise `Festuca ovina s.l.` ignores the table's wider rows for `Festuca ovina agg.`.
5. **A missing link makes a certain loss and gain.** An old `Poales indet.` against a new *Briza media* gives
   exactly 1 of each if no row puts Poaceae in Poales. And `--leave-out Bryophyta` still counts *Sphagnum
   palustre* as a gain if *Sphagnum* has no link to it. Only missing families bring a warning.
6. **`--leave-out` isn't the same as deleting the rows,** though the ticket says that those that stay in "are
   compared with each other". This is NOTES.md's first open question. With *Carex nigra* left out, an old
   *Carex flacca* against a new `Carex nigra` and `Carex sp.` is exactly 1 lost, where deleting gives 0 to 1.
   And an old `Carex sp.` narrowed to those two, against a new list of both, gives exactly 1 old species,
   exactly 0 lost and 0 to 1 that survived, which needn't add up.
7. **A left-out species can still be counted.** With *Carex nigra* left out, a lone new `Carex cf. nigra` is
   exactly 1 gain. This is NOTES.md's third open question.
8. **Doubts can get a small survey refused as too tangled.** It took 20 genera of 25 species, half of those
   with a synonym in a random one of the genera, and one exact record and one "cf." for each genus in each list.
   With 300 species to a genus, 17 doubts in each list took 12 s, and 18 were refused after 17 s.
9. **`Sphagnum spp.` alone is refused even with `--leave-out Sphagnum`,** as the ticket asks. So the user has to
   edit a row that wouldn't be counted.

## 2027-01-09, a second look, of d2b9019

The code hasn't changed since the review above, and its bug is still there.

**Tried,** on the built program: authorities as a *table* writes them, hybrids, former names that link two genera,
surveys to genus only, Unicode spaces, misspelt headers and odd command lines. 4,000 pairs of lists were written,
in every field form, from a known history of names and known sets of species. None panicked or was refused, and
the true counts were within the limits in all but 9, which are all gap 2 below.

### Bug 1: a reused name goes unnoticed if the table has a note after its authority
With `--field-names`, an old list of `Juncus sylvaticus Reichard`, a new list of `Juncus acutiflorus` and this table:

    name,relation,target
    Luzula sylvatica,species,
    Juncus acutiflorus,species,
    Juncus sylvaticus,synonym,Luzula sylvatica
    Juncus sylvaticus Reichard nom. illeg.,synonym,Juncus acutiflorus

- **Right:** a refusal, as when the last row has `Reichard non Huds.`, or else 0 lost and 0 gained, as when it has
  just `Reichard`. README.md says that a name is refused "if the table also has the remaining name followed by an
  authority", and the spec that a pure renaming is never a loss or a gain. "nom. illeg." is how floras mark the
  second use of a name.
- **It did:** exactly 1 lost and exactly 1 gained, with exit code 0 and no warning. Against a new list of `Luzula
  sylvatica`, that species is a certain survivor, though the old survey never saw it.

The counts are the same with `Reichard p.p.`, `Reichard in Sm.`, `Reichard emend. Sm.` or `auct.non Huds.` in that row.

### Bug 2, a small one: a hybrid's epithet can't have a capital
With `--field-names`, the row `Salix × smithiana,species,` in the table, and `Salix × Smithiana Willd.` in a list:

- **Right:** it's read as that species, as `Salix × smithiana Willd.` and `Salix × Smithiana` both are. NOTES.md
  says that an epithet is known "whatever its case: after the genus and any hybrid sign".
- **It did:** exit code 1, saying that the name "isn't in the table". So do `SALIX × SMITHIANA WILLD.`,
  `Salix × Smithiana var. alba` and, though the table has *Salix*, `Salix × Smithiana?`.

### For the owner to decide
These follow README.md or NOTES.md too. Each was seen, and all but the last give a firm answer with no warning.

1. **Bringing a name up to date can make a certain gain,** which looks like what the spec forbids. With `Orchis
   morio,synonym,Anacamptis morio`, lists that both have `Orchis sp.` and `Orchis morio` give exactly 0 gained.
   Write `Anacamptis morio` in the new list, or in both so that they're identical, and it's exactly 1. The report
   then counts the new "Orchis sp." as a change, since it "could only match Orchis sp.".
2. **A synonym that neither list uses can make a gain certain.** An old `Festuca pratensis` and `Lolium sp.`, against
   a new `Schedonorus pratensis` (its modern name) and `Lolium perenne`, give 0 to 1 gained. Add `Lolium
   pratense,synonym,Schedonorus pratensis` and it's exactly 1, since the fescue now accounts for the old *Lolium*.
   The table can't say that a name came after the old survey, so the fuller its synonymy, the likelier this is.
3. **Other marks of a reused name aren't noticed.** Bug 1's lists also give exactly 1 lost and 1 gained if its last
   row has `sensu Reichard`, `auct` or `auctt.`.
4. **A split's part can slip into the table's notes.** Under `name,relation,target,notes`, the row `Festuca
   ovina,split,Festuca filiformis, Festuca lemanii` makes a new *F. lemanii* exactly 1 gain beside an old *F. ovina*.
5. **A misspelt `could be` title turns off all narrowing.** An old `Carex flacca`, with a `Carex sp.` narrowed to *Carex
   nigra*, is exactly 1 lost against a new `Carex flacca`. Under `could be?` or `couldbe` it's exactly 0.
6. **A family in a `could be` cell brings no warning.** `Plantae indet.` narrowed to Poaceae, against a *Briza media*
   that has no family, is exactly 1 lost and 1 gained. `Poaceae indet.` gives the same, but with the warning.
7. **A pair of hybrids is misread.** `Salix caprea × cinerea/aurita` can mean *Salix aurita*, and can't mean *Salix
   caprea × aurita*, which is then a certain gain.
8. **A small survey to genus can be too tangled with no doubts at all, and the order of its rows decides.** The lists
   had one "sp." for each of 20 genera of 5 species, and 2 species in each genus had a synonym in a random other one.
   Of 7 orders of the same rows, 2 were refused and 5 answered, most in about a second. Leaving out all 20 genera
   doesn't lift the refusal. With 300 species and 40 such synonyms to a genus, 9 rows in each list took 68 s, and 10
   were refused.
