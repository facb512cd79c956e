# Notes

## Rules that must always hold
1. The limits are firm and tight: however the records are read, the numbers lost and gained are
   within them, and some reading reaches each limit.
2. A pure renaming never counts as a loss or a gain.
3. A broad identification never adds a species when a listed member could account for it.
4. An old name that was split stays ambiguous unless the supplied data settles it.
5. A certain survivor is in both surveys however the records are read, and a record with no possible
   counterpart shares no species with the other survey.
6. A name that the table doesn't explain is never guessed at or dropped. The run is refused.
7. A doubt is never hidden: the limits are exactly the widest that the ways of reading the doubtful
   records give. That's about ways of reading a list, and not of rewriting it.
8. Lists that are accepted without `--field-names` get the same answer with it.
9. A left-out record never counts as a loss, a gain or a survivor.
10. No record vanishes: each is either compared or shown as left out.
11. Without `--leave-out`, no record is left out and every species is counted.
12. If both lists name a species, adding a synonym of it that neither uses changes no limit.
13. Dropping authorities never drops a subspecies, a doubt or a hybrid's other parent that's marked by
    "subsp.", "ssp.", "var.", "cf.", "×", or "X" as a word.

## Other rules
- A "listed member" has to be on the broad record's own list. Beside an old *Carex nigra*, an old
  *Carex* sp. adds nothing, so a new *Carex flacca* is a gain, and the report points out that it rests on
  this rule. A member on the other list is only a possible match: an old *Carex* sp. and a new *Carex
  nigra* give 0 to 1 lost.
- Only what the department says outright settles a split: that a part never grew at the site, or that a
  record can be narrowed. Finding just one part in the new survey settles nothing.
- The table isn't taken to list every member of a group unless it says so. Otherwise a genus with one
  species in the table would turn a broad record into a certain survivor.
- An unlisted species is a direct member of just one group, and is in others only as that group is. So
  two groups that merely share a listed species share no unlisted one, and an old *Orchis* sp. can't be
  an unlisted *Anacamptis*. List the species, or write `Orchis,split,Anacamptis`, to allow it.
- A taxon is outside every group that neither the rows nor first words put it in. "×Festulolium
  loliaceum", with no space after the sign, is only in a group that's written "×Festulolium".
- "×" and "x" are the same sign in finding a hybrid's genus, and otherwise make different names. If the table
  has the genus both with a sign and without, the hybrid is in both, and a doubt takes the one with the sign.
- A sign and the genus after it count as one word, in a pair, a doubt, the warning about families and the
  refusal of a name that was split into groups.
- The warning about families goes by today's classification. So it names a species that only a former
  name links to a family, and a recorded group that's above the families, unless that's `complete`.
- A family that was split and is out of use has no one modern name, so a record of it brings no warning.
- In the new list, a recorded former name adds to its genus just what it means in that list, which is
  its old sense if it's written with "agg.", say. It doesn't widen a genus in a `could be` cell, which
  has modern names. So *Orchis* sp. narrowed to *Orchis* adds a species beside "Orchis morio".
- A doubt names its species in both ways of reading it, so that species' unused synonyms leave their genera.
  An old "Festuca cf. pratensis" and "Lolium sp." are exactly 2 species, though with "Festuca sp." in place of
  the doubt they'd be 1 to 2, since both could then be *Lolium pratense*.
- A merged or split name names the former species, and not what that became. So recording it takes its own
  unused synonyms out of their genera, but not those of its target or its parts.
- A `could be` cell neither names a species nor uses a synonym. So alone, an old *Orchis* sp. can be narrowed
  to *Anacamptis morio*, but beside a record of that name it's refused.
- The table has no dates, so changes chain in every order that's possible. If A is a synonym of B and
  B was split, an old A could be any of B's parts.
- A name that's out of use means the same in both lists, except that a synonym or a merged name in the
  new list takes its target's modern sense. So a genus that was split and is out of use covers all of
  its former names in the new list too, recorded or not, but for unused synonyms of a species that it names.
- A modern name can't also be a synonym. If a name was reused for another species, write the old use
  differently in the old list and the table, as in "Orchis latifolia auct.".
- An old record of a group could be any of its modern members, or of the group that it was merged into,
  so any of those can account for it. Use `could be` where the old group is known to have been smaller.
- A split group can have species among its parts, to say that it used to hold them. A former name
  that leads to a group is a broad identification, unless README.md says that it's refused. For that
  refusal, a part such as "Carex sp." counts as a group, and listing another part doesn't lift it.
- Any former name can be in the genus that its first word names, even "Poa or Festuca indet.". To keep such
  a record from widening Poa, write it as Poaceae with a `could be` cell.
- A name with an ending such as "sp." can't have a `species` or `group` row. Other rows can say what it
  covers, and unless it ends in "spp." it's then still a broad identification.
- If only some parts of a split name are in a broad record's group, the broad record adds a species
  in just those readings that have none of them.
- "Carex spp." is refused unless a narrower record accounts for it or it can only be one species,
  since counting it as one wouldn't be firm. Split rows for "Carex spp." can say which species it
  covered, but it's still refused if one of its parts is a group.
- An `absent` or `complete` row can use a synonym, but is refused for a merged name, which is only
  part of the modern species or group.
- `could be` only narrows. A specimen that was misidentified has to be renamed in its list.
- Narrowing a group to one that only overlaps it, as *Orchis* sp. to *Anacamptis*, is refused if both
  could have unlisted members. Otherwise the few species that they share would look certain.
- Between semicolons, a wider group in the cell after `could be` gets its row refused too, since the
  record could mean some of its species.
- Repeated rows are one record. "sp. 1" isn't understood, and without `--field-names` nor is an
  authority or "cf.", so such a name needs its own row in the table. If it could be any listed Carex,
  make it a `synonym` of Carex, since a `species` or `group` row would set it apart from them. Without
  the option, a subspecies needs a `merged` row.
- A row with a cell to the right of the header's last title is refused, in case it has slipped.
- If so many ambiguous records overlap that over 500,000 possibilities are open at once, the run is
  refused with exit code 1, and names some records to narrow. It never prints approximate limits.
  Below that there's no limit on time, and a large table can take minutes.
- A name that's in both lists but may not be the same species is shown once, by its old record. If
  that record is in another section, the new one is shown with "could have been".
- In `--csv`, the verdict `outmatched` is the report's "counted as changes".

## Other rules, with `--field-names`
- An epithet is known by its place, whatever its case: after the genus and any hybrid sign, or after
  "subsp.", "ssp.", "var." or "/". A word in lower case straight after one is a subspecies' epithet too.
- An authority ends at "?" or "/", so "Carex flacca Schreb.?" is doubtful. Endings such as "indet." count
  as markers, and so does a marker with no space before it. A comma or a semicolon may follow any of an
  authority's words. An author such as "Kovar." is taken to end in "var." if an epithet could follow.
- The genus's initial is dropped after a hybrid sign, so "Salix caprea × S. cinerea" is "Salix caprea ×
  cinerea". Any other genus there is part of the name.
- A reused name is refused in any form that's written with an authority, as in "cf. Orchis latifolia L.",
  and even if it would repeat another row. With no authority it means what the table says.
- A marker after "auct." or "non" is part of the note, so "auct. non L. s.str." still marks a reuse. So is an
  ending that isn't last, as in "sp. nov.". A row whose authority is followed by "?" or "/" isn't a reuse.
- "auct" and "auctt." are like "auct.", in any case, and are never dropped from a list's name.
- The table's row for a subspecies is used even if its species has none.
- A row that may get a subspecies refused can have any rank, even "f." or none. It's taken in its old sense,
  as the record is, and the record's `could be` cell doesn't lift the refusal.
- A pair gives its genus once, and has no marker. One of its names may be `absent`, as a split's part may.
- A name of its own is only the same name as one that's written the same way, case aside. So "ssp." and
  "subsp." make two records. It still shows what it's narrowed to.
- A record is doubtful even if its `could be` cell rules out the doubted species. It's never listed as
  accounted for, and only lets "Carex spp." through if it would both ways.
- A doubt about a species that an `absent` row names is refused, as the plain name is, since the table
  has to explain both ways. Only a `could be` cell rules the species out.
- If the table's own rows for "Carex sp." leave out *Carex flacca*, "Carex cf. flacca" is refused beside
  another record that could be that species, since the limits could come out too narrow.
- "Carex cf. flacca" doesn't account for a "Carex sp." that's above it in the list, since it wouldn't both
  ways: of two broad records that mean the same, the earlier one counts. The limits are the same.
- A modern name doesn't keep its genus in its wide sense. So if a part of *Festuca ovina* is now a
  *Vulpia*, a new *Festuca* sp. may add a species beside "Festuca ovina agg.".

## Other rules, with `--leave-out`
- A left-out record still has a say where one that stays in could be the same species, by rules 1, 3 and 5.
  With *Sphagnum* left out, "Bryophyta indet." still adds nothing beside *Sphagnum palustre*.
- A split name doesn't count a part that a left-out record in its own list could be. So beside a left-out
  *Festuca filiformis*, an old *Festuca ovina* is 0 to 1 species, and not 1 to 2.
- A record that stays in counts as a species within the option's names, if no left-out record could be that
  species. So with *Picea abies* left out, a lone "Picea sp." or "Picea cf. abies" is exactly 1 species.
- Each NAME is one name in the table, so "Carex sp." and "Briza media L." are refused unless they have rows.
  An `absent` species is accepted, and leaves nothing out.
- The names are looked up after the table is checked, and before the lists are. Each unknown one is named.
- Listing all of a group's species doesn't leave out a broad record of it, unless the group is `complete`.
- A former name that's left out still keeps its genus in the new list.
- Left-out records count toward the limit on open possibilities, as they do without the option.
