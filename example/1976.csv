name,could be,notes
Bellis perennis,,
Briza media,,
Carex glauca,,
Carex sp.,,not in fruit
Chrysanthemum leucanthemum,,
Euphrasia sp.,,
Festuca ovina,,
Galium mollugo,Galium album,voucher checked in 2026
Orchis morio,,
Rhinanthus minor,,
Rhinanthus stenophyllus,,
