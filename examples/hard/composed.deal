# A composed deal in points, where each hand has two suits and the ranks alternate.
hand N: AS QS 10S 8S 6S KC JC 9C 7C 5C
hand E: KS JS 9S 7S 5S AH QH 10H 8H 6H
hand S: KH JH 9H 7H 5H AD QD 10D 8D 6D
hand W: KD JD 9D 7D 5D AC QC 10C 8C 6C
points 11: AS AH AD AC
points 10: KS KH KD KC
points 4: QS QH QD QC
points 3: JS JH JD JC
points 2: 10S 10H 10D 10C
