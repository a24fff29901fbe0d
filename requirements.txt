# reading/ reads votes and rules, and legacy/ has the old tally. Both need only the standard library.
# files: reading legacy/council_vote.py
