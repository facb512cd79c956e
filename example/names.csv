name,relation,target
Poaceae,group,
Gramineae,synonym,Poaceae
Festuca,group,Poaceae
Briza,group,Poaceae
Arrhenatherum,group,Poaceae
Carex,group,
Euphrasia,group,
Briza media,species,
Arrhenatherum elatius,species,
Festuca ovina,species,
Festuca filiformis,species,
Festuca ovina,split,Festuca filiformis
Carex flacca,species,
Carex glauca,synonym,Carex flacca
Carex hirta,species,
Euphrasia nemorosa,species,
Bellis perennis,species,
Leucanthemum vulgare,species,
Chrysanthemum leucanthemum,synonym,Leucanthemum vulgare
Anacamptis morio,species,
Orchis morio,synonym,Anacamptis morio
Rhinanthus minor,species,
Rhinanthus stenophyllus,merged,Rhinanthus minor
Urtica dioica,species,
Galium mollugo,species,
Galium album,species,
Galium mollugo,split,Galium album
