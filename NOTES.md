# Notes

## Rules that must always hold
1. The limits are firm and tight: however the records are read, the numbers lost and gained are within them,
   and some reading reaches each limit. That covers both ways of reading each doubt, so none is hidden.
2. A pure renaming never counts as a loss or a gain. If both lists name a species, adding a synonym of it that
   neither uses changes no limit.
3. A broad identification never adds a species when a listed member could account for it.
4. An old name that was split stays ambiguous unless the supplied data settles it.
5. A certain survivor is in both surveys however the records are read, and a record with no possible
   counterpart shares no species with the other survey.
6. No record vanishes or is guessed at. A name that the table doesn't explain gets the run refused, and in an
   answer each record is compared, or is shown as left out if `--leave-out` covers it.
7. A left-out record never counts as a loss, a gain or a survivor.
8. Lists that are accepted without `--field-names` get the same answer with it.
9. Dropping authorities never drops a subspecies, a doubt or a hybrid's other parent that's marked by
   "subsp.", "ssp.", "var.", "cf.", "×", or "X" as a word.

## Other rules
These are the ones that neither SPEC.md nor README.md gives.

### The table
- Changes chain in every order that's possible. If A is a synonym of B and B was split, an old A could be any of
  B's parts.
- A modern name can't also be a synonym. If a name was reused for another species, write the old use
  differently in the old list and the table, as in "Orchis latifolia auct.".
- An `absent` or `complete` row can use a synonym, but is refused for a merged name, which is only
  part of the modern species or group.
- A name with an ending such as "sp." can't have a `species` or `group` row. Other rows can say what it
  covers, and unless it ends in "spp." it's then still a broad identification.
- A split group can have species among its parts, to say that it used to hold them. A former name that leads to
  a group is a broad identification, unless it's refused for being split into one. For that refusal, a part such
  as "Carex sp." counts as a group, and listing another part doesn't lift it.
- An unlisted species is a direct member of just one group, and is in others only as that group is. So
  two groups that merely share a listed species share no unlisted one, and an old *Orchis* sp. can't be
  an unlisted *Anacamptis*. List the species, or write `Orchis,split,Anacamptis`, to allow it.
- The warning about families goes by today's classification. So it names a species that only a former name
  links to a family, and a recorded group that's above the families, unless that's `complete`. A record of a
  family that was split and is out of use brings no warning.

### Genera
- Any former name can be in the genus that its first word names, even "Poa or Festuca indet.". To keep such
  a record from widening Poa, write it as Poaceae with a `could be` cell.
- A doubt names its species in both ways of reading it, so that species' unused synonyms leave their genera.
  An old "Festuca cf. pratensis" and "Lolium sp." are exactly 2 species. Rewriting the doubt as "Festuca sp."
  makes another list, of 1 to 2 species, since both records could then be *Lolium pratense*.
- A merged or split name names the former species, and not what that became. So recording it takes its own
  unused synonyms out of their genera, but not those of its target or its parts.
- In the new list, a recorded former name adds to its genus just what it means there, even if it's left out.
  That's its old sense if it's written with "agg.", say. A modern name adds nothing, even in its wide sense. So
  if a part of *Festuca ovina* is now a *Vulpia*, a new *Festuca* sp. may add a species beside "Festuca ovina agg.".
- A name that's out of use means the same in both lists, except that a synonym or a merged name in the
  new list takes its target's modern sense. So a genus that was split and is out of use covers all of
  its former names in the new list too, recorded or not, but for unused synonyms of a species that it names.
- A hybrid sign and the genus after it count as one word, in a pair, a doubt, the warning about families and the
  refusal of a name that was split into groups. "×Festulolium loliaceum", with no space after the sign, is only
  in a group that's written "×Festulolium".
- "×" and "x" are the same sign in finding a hybrid's genus, and otherwise make different names. If the table
  has the genus both with a sign and without, the hybrid is in both, and a doubt takes the one with the sign.

### Records
- Only an `absent` row or a `could be` cell settles a split. Finding just one part in the new survey doesn't.
- An old record of a group could be any of its modern members, or of the group that it was merged into,
  so any of those can account for it. Use `could be` where the old group is known to have been smaller.
- If only some parts of a split name are in a broad record's group, the broad record adds a species
  in just those readings that have none of them.
- Of two broad records that mean the same, the earlier one accounts for the later. So "Carex cf. flacca" doesn't
  account for a "Carex sp." that's above it in the list. The limits are the same either way.
- "Carex spp." is refused unless it can only be one species, or a narrower record accounts for it, as a doubt
  only does if it would both ways. Split rows for "Carex spp." can say which species it covered, but it's still
  refused if one of its parts is a group.
- A name that isn't understood, such as "Carex sp. 1", needs its own row in the table. If it could be any listed
  Carex, make it a `synonym` of Carex, since a `species` or `group` row would set it apart from them. Without
  `--field-names`, that goes for an authority or "cf." too, and a subspecies needs a `merged` row.
- A row with a cell to the right of the header's last title is refused, in case it has slipped.
- A name that's in both lists but may not be the same species is shown once, by its old record. If
  that record is in another section, the new one is shown with "could have been".

### `could be` cells
- A cell only narrows. A specimen that was misidentified has to be renamed in its list.
- A cell neither names a species nor uses a synonym, and the list's former names don't widen a genus in it. So
  alone, an old *Orchis* sp. can be narrowed to *Anacamptis morio*. Narrowed to *Orchis*, it adds a species
  beside "Orchis morio".
- Narrowing a group to one that only overlaps it, as *Orchis* sp. to *Anacamptis*, is refused if both
  could have unlisted members. Otherwise the few species that they share would look certain.

### With `--field-names`
- An epithet is known by its place, whatever its case: after the genus and any hybrid sign, or after
  "subsp.", "ssp.", "var." or "/". A word in lower case straight after one is a subspecies' epithet too.
- An authority ends at "?" or "/", so "Carex flacca Schreb.?" is doubtful. Endings such as "indet." count
  as markers, and so does a marker with no space before it. A comma or a semicolon may follow any of an
  authority's words. An author such as "Kovar." is taken to end in "var." if an epithet could follow.
- The genus's initial is dropped after a hybrid sign, so "Salix caprea × S. cinerea" is "Salix caprea ×
  cinerea". Any other genus there is part of the name.
- A reused name is refused in any form that's written with an authority, as in "cf. Orchis latifolia L.",
  and even if it would repeat another row. With no authority it means what the table says.
- "auct" and "auctt.", in any case, mark a reuse as "auct." does, and are never dropped from a list's name.
- A marker after "auct." or "non", but not after "auct" or "auctt." alone, is part of the note. So "auct. non L.
  s.str." still marks a reuse. An ending that isn't last, as in "sp. nov.", is part of the note too. A row whose
  authority is followed by "?" or "/" isn't a reuse.
- The table's row for a subspecies is used even if its species has none. A row that may get a subspecies refused
  can have any rank, even "f." or none. It's taken in its old sense, as the record is, and the record's `could
  be` cell doesn't lift the refusal.
- A pair gives its genus once, and has no marker. One of its names may be `absent`, as a split's part may.
- A name of its own is only the same name as one that's written the same way, case aside. So "ssp." and
  "subsp." make two records. It still shows what it's narrowed to.
- Only a `could be` cell can rule out a doubted species, since a doubt about one that's `absent` is refused. The
  record is then still doubtful. A doubtful record is never listed as accounted for.

### With `--leave-out`
- Each NAME is one name in the table, so "Carex sp." and "Briza media L." are refused unless they have rows.
  An `absent` species is accepted, and leaves nothing out.
- The names are looked up after the table is checked, and before the lists are. Each unknown one is named.
- Listing all of a group's species doesn't leave out a broad record of it, unless the group is `complete`.
