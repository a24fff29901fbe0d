# ann changed her mind, and cy sent a blank ballot.
vote: Which mascot?
options: owl, fox, discuss
ann: owl > fox (sent 2027-01-04)
bo: fox
ann: fox > owl (sent 2027-01-06)
cy: (sent 2027-01-05)
