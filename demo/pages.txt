The Royal Gazette             Gazette royale

The ferry to the island       Le traversier de la ville
is closed by the govern-      est fermé par le gouverne-

                         - 12 -
The Royal Gazette                Gazette royale

ment until June.                 ment jusqu'en juin.

                         - 13 -
