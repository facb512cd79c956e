name
Arrhenatherum elatius
Bellis perennis
Carex flacca
Carex hirta
Euphrasia nemorosa
Festuca filiformis
Galium album
Leucanthemum vulgare
Rhinanthus minor
Urtica dioica
