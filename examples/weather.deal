# An invented game of ten cards a hand, in which partners sit side by side.
suit sun:  10S 9S 8S 7S 6S 5S 4S 3S 2S 1S
suit rain: 10R 9R 8R 7R 6R 5R 4R 3R 2R 1R
suit wind: 10W 9W 8W 7W 6W 5W 4W 3W 2W 1W
suit fog:  10F 9F 8F 7F 6F 5F 4F 3F 2F 1F

hand Ann: 7S 5S 1S 7R 6R 2R 4W 3W 9F 5F
hand Bo:  9S 8S 10R 9R 4R 1R 9W 2W 8F 7F
hand Cy:  4S 3S 8R 3R 10W 8W 6W 5W 1W 1F
hand Di:  10S 6S 2S 5R 7W 10F 6F 4F 3F 2F

sides: Ann Bo / Cy Di
trump: wind
follow: suit-or-trump
beat: in-trumps
lead: Bo

play: 8F 8W 7W 9F
play: 3S 6S 5S 8S
play: 9R 6W 5R 3W
play: 1W 6F 4W 9W
play: 2W 10W 4F 2R
play: 1F 3F 5F 7F
play: 9S 4S 10S 7S
play: 10F 1S 4R 8R
play: 2F 6R 1R 3R
play: 2S 7R 10R 5W
