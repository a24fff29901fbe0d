# reading/ reads votes and rules, and legacy/ has the old tally. Neither needs another package.
# files: reading legacy/council_vote.py
