# North has all thirteen trumps, and takes every point however the cards are played.
hand N: AS KS QS JS 10S 9S 8S 7S 6S 5S 4S 3S 2S
hand E: AH KH 10H 8H 4H 10D 8D 7D 5D 4D 9C 3C 2C
hand S: QH 7H 5H AD KD QD 9D 6D 2D AC 10C 5C 4C
hand W: JH 9H 6H 3H 2H JD 3D KC QC JC 8C 7C 6C
sides: N S / E W
trump: spades
follow: suit
void: any-card
beat: optional
lead: N
points 11: AS AH AD AC
points 10: KS KH KD KC
points 4: QS QH QD QC
points 3: JS JH JD JC
points 2: 10S 10H 10D 10C
