vote: Which license for the manual?
options: cc-by, cc0, discuss
ann: cc-by > cc0 > discuss
bo: cc-by = cc0 > discuss
cy: cc-by > discuss
dee: cc0 > cc-by > discuss
# eli handed in a blank ballot.
eli:
