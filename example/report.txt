Species lost               2 to 4
Species gained             3 to 5
Species that survived      5 to 7
Species in the old survey  9 to 10     (11 records)
Species in the new survey  exactly 10  (10 records)

Certain survivors (5)
  Bellis perennis
  Carex flacca
  Galium album
  Leucanthemum vulgare
  Rhinanthus minor

Old records with no possible counterpart (2)
  Briza media
  Orchis morio (synonym)  now Anacamptis morio

New records with no possible counterpart (2)
  Arrhenatherum elatius
  Urtica dioica

Apparent losses that naming alone could explain (6)
  Carex glauca (synonym)                            is        Carex flacca
  Chrysanthemum leucanthemum (synonym)              is        Leucanthemum vulgare
  Euphrasia sp.                                     could be  Euphrasia nemorosa
  Festuca ovina (split)                             could be  Festuca filiformis
  Galium mollugo (split, narrowed to Galium album)  is        Galium album
  Rhinanthus stenophyllus (merged)                  is        Rhinanthus minor

Apparent gains that naming alone could explain (5)
  Carex flacca          is        Carex glauca (synonym)
  Euphrasia nemorosa    could be  Euphrasia sp.
  Festuca filiformis    could be  Festuca ovina (split)
  Galium album          is        Galium mollugo (split, narrowed to Galium album)
  Leucanthemum vulgare  is        Chrysanthemum leucanthemum (synonym)

Broad records that add no species (1)
  old  Carex sp.  is accounted for by  Carex glauca (synonym)

Counted as changes, since only those broad records could match them (1)
  new  Carex hirta  could only match  Carex sp.

What the ambiguous records could mean (3)
  old  Carex sp.              one of          Carex flacca, Carex hirta, an unlisted species
  old  Euphrasia sp.          one of          Euphrasia nemorosa, an unlisted species
  old  Festuca ovina (split)  one or more of  Festuca filiformis, Festuca ovina
