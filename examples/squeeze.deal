# South's ace of clubs squeezes West, but North throws the wrong card.
hand South: 4S 2H AC
hand West:  KS QS AH
hand North: AS JS KH
hand East:  3H 7D 6D

lead: South
play: AC QS JS 6D
play: 4S KS AS 7D
play: KH 3H 2H AH
