Running head (line 1)
      The Royal Gazette Gazette royale

Pair (lines 3-9)
  EN  The ferry to the island is closed by the government until June.
  FR  Le traversier de la ville est fermé par le gouvernement jusqu'en juin.

Page number (line 6)
      - 12 -

Running head (line 7)
      The Royal Gazette Gazette royale

Page number (line 11)
      - 13 -

Old reader: 5 differences
  line 1: it makes one pair, of "The Royal Gazette" and "Gazette royale"
  lines 3-4: it makes one pair, of "The ferry to the island is closed by the govern-" and "Le traversier de la ville est fermé par le gouverne-"
  lines 6-7: it makes one pair, of "- 12 The Royal Gazette" and "Gazette royale"
  line 9: it makes one pair, of "ment until June." and "ment jusqu'en juin."
  line 11: it makes one pair, of "- 13" and "-"

Accepted. The notice typesets back to the same bytes.
