Heading (line 1)
      PUBLIC NOTICE / AVIS PUBLIC

Pair (lines 3-5)
  EN  The ferry is closed by the government until June, under by-law 12.*
  FR  Le traversier est fermé par le gouvernement jusqu'en juin, selon l'arrêté 12.*

Pair (lines 7-9)
  EN  During the repairs, the town may re-[?]cover the deck of the ferry each weekend.
  FR  La ville peut, chaque week-end, refaire le pont pendant les travaux.
  [?] line 7: "re-/cover": the word lists have it both with and without the hyphen, so that was kept

Rule (line 11)
      ----------

Footnote (line 12)
      * Ferries Act / Loi sur les traversiers

Old reader: 7 differences
  line 1: it makes one pair, of "PUBLIC NOTIC" and "E / AVIS PUBLIC"
  lines 3-5, English: it has "bylaw" for "by-law"
  lines 7-9, English: it has "r cover" for "re-cover"
  lines 7-9, English: it has "w end." for "weekend."
  lines 7-9, French: it has "e-" for nothing
  lines 7-9, French: it has "weekeek- end," for "week-end,"
  lines 11-12: it makes one pair, of "---------* Ferries Act / Loi sur les traver" and "siers"

1 doubt. The notice typesets back to the same bytes.
