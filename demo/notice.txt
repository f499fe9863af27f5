                      PUBLIC NOTICE / AVIS PUBLIC

The ferry is closed by the gov-   Le traversier est fermé par le gouver-
ernment until June, under by-     nement jusqu'en juin, selon l'arrêté
law 12.*                          12.*

During the repairs, the town may re-     La ville peut, chaque week-
cover the deck of the ferry each week-   end, refaire le pont pendant
end.                                     les travaux.

----------
* Ferries Act / Loi sur les traversiers
