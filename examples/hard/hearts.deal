# Thirteen cards of Hearts, with one player against three.
hand N: 8S 4S JH 9H 8H 5H 4H 2H QD 9D 6D 10C 4C
hand E: AS JS 7S 3S QH 6H 3H 7D 3D AC QC 6C 2C
hand S: KS QS 10S 9S 6S 5S 2S KH KD 10D 8D KC 5C
hand W: AH 10H 7H AD JD 5D 4D 2D JC 9C 8C 7C 3C
lead: S
sides: N / E S W
points -1: AH KH QH JH 10H 9H 8H 7H 6H 5H 4H 3H 2H
points -13: QS
