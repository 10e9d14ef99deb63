# A random deal of 64 cards, the most that the program takes.
suit sun:  16S 15S 14S 13S 12S 11S 10S 9S 8S 7S 6S 5S 4S 3S 2S 1S
suit rain: 16R 15R 14R 13R 12R 11R 10R 9R 8R 7R 6R 5R 4R 3R 2R 1R
suit wind: 16W 15W 14W 13W 12W 11W 10W 9W 8W 7W 6W 5W 4W 3W 2W 1W
suit fog:  16F 15F 14F 13F 12F 11F 10F 9F 8F 7F 6F 5F 4F 3F 2F 1F

hand N: 14S 13S 11S 8S 7S 6S 4S 13R 10R 7R 6R 3R 15W 12F 6F 4F
hand E: 5S 1S 14R 11R 9R 16W 9W 8W 5W 4W 3W 1W 15F 8F 7F 2F
hand S: 16S 15S 2S 12R 5R 14W 13W 11W 10W 6W 2W 14F 11F 9F 3F 1F
hand W: 12S 10S 9S 3S 16R 15R 8R 4R 2R 1R 12W 7W 16F 13F 10F 5F

trump: sun

play: 15W 1W 6W 7W
play: 13R 11R 12R 15R
play: 9S 7S 5S 16S
play: 10W 12W 4S 16W
play: 6R 9R 5R 16R
play: 8R 3R 14R 2S
play: 2W 2R 6S 9W
play: 7R 5W 1F 4R
play: 14S 1S 15S 3S
play: 11W 10S 11S 3W
play: 4F 7F 3F 13F
play: 1R 10R 8F 14W
play: 6F 15F 14F 5F
play: 8W 13W 12S 13S
play: 12F 2F 11F 10F
play: 8S 4W 9F 16F
