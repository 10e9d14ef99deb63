# Ten cards a hand, with penalties and one player against three.
hand N: 5S AH 10H QD 10D 8D 5D JC 10C 6C
hand E: AS JS 10S 6S QH 9H 6D KC 8C 5C
hand S: KS 7S KH JH 7H 5H AD KD JD 9D
hand W: QS 9S 8S 8H 6H 7D AC QC 9C 7C
trump: spades
sides: N / E S W
points -11: AS AH AD AC
points -10: KS KH KD KC
points -4: QS QH QD QC
points -3: JS JH JD JC
points -2: 10S 10H 10D 10C
