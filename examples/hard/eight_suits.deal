# Ten cards a hand from eight suits, where nobody has to follow suit.
suit A: 5A 4A 3A 2A 1A
suit B: 5B 4B 3B 2B 1B
suit C: 5C 4C 3C 2C 1C
suit D: 5D 4D 3D 2D 1D
suit E: 5E 4E 3E 2E 1E
suit F: 5F 4F 3F 2F 1F
suit G: 5G 4G 3G 2G 1G
suit H: 5H 4H 3H 2H 1H
hand N: 4A 3B 1C 5E 1F 2F 4F 5F 4G 4H
hand E: 1A 3A 5A 4B 5B 2D 3D 1E 3F 2G
hand S: 2B 3C 1D 4D 5D 2E 3E 5G 1H 2H
hand W: 2A 1B 2C 4C 5C 4E 1G 3G 3H 5H
sides: N S / E W
trump: B
follow: any-card
void: any-card
beat: in-trumps
lead: W
play: 5C 5E 3D 3C
play: 2A 2F 3A 2E
play: 2G 3E 5H 1F
play: 1A 2B 4C 5F
play: 2H 2C 4F 2D
play: 1H 3H 4G 4B
play: 5B 5D 4E 4A
play: 3F 5G 1B 3B
play: 1C 5A 4D 3G
play: 4H 1E 1D 1G
