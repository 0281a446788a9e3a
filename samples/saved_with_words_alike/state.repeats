ùzˆxçl]Y¬z…Ûƒ‡6ýŒçÙxQ±4	¡d¹‹Ïî